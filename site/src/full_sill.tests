// The most that a player can have: five plants, each of which has filled a large pot.
import test_tabs { css, wait }
import ./helpers {
  click_each, figures, open_page, press_canvas, save_of, saved_sill, store_save, stored_now,
  text_of,
}
import ./rules/pot { Pot, Shape }
import ./rules/sill { Resident, Routine, Sill }

fn full_sill() -> Sill {
  var full = Sill {
    residents: Shape.all.map(shape => {
      pot = Pot { shape, girth: :large, finish: :clay, layers: [:soil, :soil, :soil, :bark] }
      Resident {
        ..Resident("A {shape.label} plant", :pilea, 1, pot),
        routine: Routine { is_on: true, days: 4, ml: 600 },
      }
    }),
  }

  for _ in 0..150 { _ = full.pass_day() }
  full
}

test "a full sill can be tended, and fits in a browser's storage" with test_tabs {
  set_time_limit(5m)
  tab = open_page()
  store_save(tab, save_of(full_sill()))
  tab.click("A week")
  wait(3s)
  expect text_of(tab, ".date") == "Day 158 summer"
  expect 3_000_000 < (stored_now(tab) else "").size < 4_000_000

  tab.click("Tip it out")
  wait(2s)
  expect figures(tab)[1] == "100%"
  tab.click("Tease and trim")
  press_canvas(tab, 400.0, 450.0)
  for step in 1..=10 { tab.point_at(css("canvas"), 400.0 - 10.0 * F64(step), 450.0) }
  tab.pointer_up()
  tab.click("Loosen all round")
  expect figures(tab)[1..3] == ["100%", "0%"]
  tab.click("Slide it back in")
  words = text_of(tab, "dialog p").words().list()
  lost = words[12].replace("%", "").to_int() else panic("the question gives a percentage")
  tab.click("Trim and slide in")
  tab.click("Tip it out")
  expect figures(tab)[1] == "{100 - lost}%"
}

test "the largest ball can be divided into the last place on the sill" with test_tabs {
  set_time_limit(5m)
  tab = open_page()
  four = Sill { residents: full_sill().residents[..4] }
  store_save(tab, save_of(four))
  click_each(tab, ["Tip it out", "Divide"])
  for degrees in 1..=10 {
    tab.type("Turn the root ball", "{degrees * 15}")
    wait(200ms)
  }

  click_each(tab, ["Divide the ball", "Pot both"])
  sizes = saved_sill(tab).residents.map(resident => resident.plant.ball.lengths.size)
  expect sizes.size == 5 and sizes[1] + sizes[2] == 8000
}

test "a plant on a full sill, with every leaf spoiled, can be pinched" with test_tabs {
  set_time_limit(5m)
  var full = full_sill()
  edit dry = full.residents[1]
  dry.routine.is_on = false
  while dry.plant.foliage.leaves.any(leaf => leaf.scorch < 15) { dry.pass_day() }
  expect dry.plant.foliage.leaves.size == 21

  tab = open_page()
  store_save(tab, save_of(full))
  tab.click("Pinch off 19 leaves")
  expect saved_sill(tab).residents[1].plant.foliage.leaves.size == 2
}
