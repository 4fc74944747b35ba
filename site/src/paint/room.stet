// The window, the view through it and the sill. The view turns with the seasons.
import browser
import ./camera { Camera, Flat }
import ./pen { Color, Pen, ease, fill_oval, gradient, rgb, scatter }

const sill_back = -34.0
const sill_front = 30.0
const pane_width = 330.0

// The first day is in early spring.
table Season | sky: Int | haze: Int | trees: Int {
  spring     | 0xa9d3e6 | 0xf6f1dc  | 0xa9c78f
  summer     | 0x8fc6e8 | 0xfbf0cf  | 0x7fae7f
  autumn     | 0xb9cfd8 | 0xfae2bf  | 0xd9a566
  winter     | 0xb7c4d6 | 0xf1ebea  | 0xbcc3c9
}

pub fn season_on(day: Int) -> Str { Season.all[(day / 91).floor_mod(4)].name }

data Weather { sky: Color, haze: Color, trees: Color }

fn weather_on(day: Int) -> Weather {
  (now, next) = (Season.all[(day / 91).floor_mod(4)], Season.all[(day / 91 + 1).floor_mod(4)])
  change = ease(F64(day % 91), 55.0, 91.0)
  Weather {
    sky: rgb(now.sky).toward(rgb(next.sky), change),
    haze: rgb(now.haze).toward(rgb(next.haze), change),
    trees: rgb(now.trees).toward(rgb(next.trees), change),
  }
}

pub fn draw(pen: Pen, view: Camera, day: Int, seconds: F64) {
  (from, to) = (view.to_scene(Flat {}), view.to_scene(view.canvas))
  weather = weather_on(day)
  pen.fill_style = gradient(pen, Flat { y: -420.0 }, Flat { y: -70.0 }, [
    (0.0, weather.sky.css()), (1.0, weather.haze.css()),
  ])
  pen.fill_rect(from.x, from.y, to.x - from.x, to.y - from.y)
  draw_clouds(pen, from.x, to.x, seconds * 1.5 + F64(day) * 7.0 + view.frame.center.x * 0.8)
  draw_trees(
    pen,
    from.x,
    to.x,
    view.frame.center.x * 0.7,
    -92.0,
    weather.trees.toward(weather.haze, 0.62),
  )
  draw_trees(
    pen,
    from.x,
    to.x,
    view.frame.center.x * 0.5 + 900.0,
    -58.0,
    weather.trees.toward(weather.haze, 0.3),
  )
  draw_frame(pen, from, to)
  draw_sill(pen, from, to)
}

// The numbers of the repeats of something `spacing` wide that show between two edges.
fn repeats(left: F64, right: F64, spacing: F64) -> List<Int> {
  first = (left / spacing).floor().to_int_clamped(-9_999_999, 9_999_999) - 1
  List.filled_by(((right - left) / spacing).to_int_clamped(0, 200) + 4, index => first + index)
}

fn draw_clouds(pen: Pen, left: F64, right: F64, drift: F64) {
  for cloud in repeats(left - drift, right - drift, 260.0) {
    x = drift + 260.0 * (F64(cloud) + 0.5 * scatter(cloud))
    y = -215.0 - 190.0 * scatter(cloud, salt: 1)
    pen.fill_style = "rgb(255 255 255 / 0.5)"
    pen.begin_path()
    pen.round_rect(x - 52.0, y, 104, 17, 9)
    pen.round_rect(x - 30.0, y - 13.0, 52, 26, 13)
    pen.fill()
  }
}

fn draw_trees(pen: Pen, left: F64, right: F64, drift: F64, top: F64, color: Color) {
  for tree in repeats(left - drift, right - drift, 44.0) {
    radius = 24.0 + 20.0 * scatter(tree, salt: 2)
    center = Flat { x: drift + 44.0 * F64(tree), y: top - 26.0 * scatter(tree, salt: 3) + 14.0 }
    fill_oval(pen, center, radius, radius * 1.1, color.css())
  }

  pen.fill_rect(left, top, right - left, -top)
}

fn draw_frame(pen: Pen, from: Flat, to: Flat) {
  for bar in repeats(from.x, to.x, pane_width) {
    x = F64(bar) * pane_width - 90.0
    pen.fill_style = "#fbf8f0"
    pen.fill_rect(x, from.y, 11, -from.y)
    pen.fill_style = "#e3dccb"
    pen.fill_rect(x + 8.5, from.y, 2.5, -from.y)
  }

  pen.fill_style = "#fbf8f0"
  pen.fill_rect(from.x, sill_back - 20.0, to.x - from.x, 21)
  pen.fill_style = "#e3dccb"
  pen.fill_rect(from.x, sill_back - 5.0, to.x - from.x, 5)
}

fn draw_sill(pen: Pen, from: Flat, to: Flat) {
  width = to.x - from.x
  pen.fill_style = gradient(pen, Flat { y: sill_front + 12.0 }, Flat { y: sill_front + 50.0 }, [
    (0.0, "#c9bca3"), (1.0, "#e9dfcb"),
  ])
  pen.fill_rect(from.x, sill_front, width, max(to.y, 0.0))
  pen.fill_style = gradient(pen, Flat { y: sill_back }, Flat { y: sill_front }, [
    (0.0, "#d6b184"), (1.0, "#e8c99d"),
  ])
  pen.fill_rect(from.x, sill_back, width, sill_front - sill_back)
  pen.fill_style = "rgb(140 95 50 / 0.1)"
  for grain in repeats(from.x - 160.0, to.x, 26.0) {
    y = sill_back + 3.0 + 58.0 * scatter(grain, salt: 4)
    pen.fill_rect(F64(grain) * 26.0, y, 60.0 + 110.0 * scatter(grain, salt: 5), 0.6)
  }

  pen.fill_style = "#b98d5c"
  pen.fill_rect(from.x, sill_front, width, 12)
  pen.fill_style = "#f3dcb6"
  pen.fill_rect(from.x, sill_front - 0.5, width, 1.2)
}
