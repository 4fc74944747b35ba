// The leaves are the only clues. So two sills that differ only inside their pots look the same.
import test_tabs { BrowserTab, TestColor, css, wait }
import ./helpers { open_page, save_of, store_save }
import ./rules/hand_me_downs
import ./rules/roots { Roots }
import ./rules/sill { Sill }

with test_tabs

// Each plant is watered from above, so that it was last watered today, and has a dry saucer.
fn tended(ml: Int, keeps_roots: Bool = true) -> Sill {
  var sill = hand_me_downs.first_sill()
  for edit resident in sill.residents {
    resident.plant.water(:above(0), ml)
    resident.plant.empty_saucer()
    if not keeps_roots { expect resident.plant.put_back(Roots()) }
  }

  sill
}

// The page's words, and the colors at a grid of points on its canvas.
fn appearance(tab: BrowserTab) -> (Text, List<TestColor>) {
  wait(400ms)
  colors = List.filled_by(15 * 12, at => {
    tab.color_at(css("canvas"), 30.0 + 60.0 * F64(at % 15), 100.0 + 50.0 * F64(at / 15))
  })

  (tab.screen(), colors)
}

// How each plant looks on the sill, and then how the last looks once it's tipped out.
fn appearances(sill: Sill) -> List<(Text, List<TestColor>)> {
  tab = open_page()
  store_save(tab, save_of(sill))
  seen = ["Lily", "Old Penny", "Monty", "Tip it out"].map(label => {
    tab.click(label)
    appearance(tab)
  })

  tab.close()
  seen
}

test "neither the roots nor the damp in the mix shows until a plant is tipped out" {
  set_time_limit(5m)
  dry_and_rooted = appearances(tended(1, keeps_roots: true))
  wet_and_bare = appearances(tended(400, keeps_roots: false))
  expect dry_and_rooted[..3] == wet_and_bare[..3]
  expect dry_and_rooted[3].0 != wet_and_bare[3].0 and dry_and_rooted[3].1 != wet_and_bare[3].1
}
