// Small helps for drawing on a canvas.
import browser
import math { tau }
import ./camera { Flat }

pub type Pen = CanvasRenderingContext2D

pub data Color { red: F64, green: F64, blue: F64 }
pub Color is vector

pub fn rgb(hex: Int) -> Color {
  Color { red: F64(hex / 65_536), green: F64(hex / 256 % 256), blue: F64(hex % 256) }
}

pub fn Color.toward(self, other: Color, share: F64) -> Color {
  self + (other - self) * share.clamp(0.0, 1.0)
}

pub fn Color.css(self, alpha: F64 = 1.0) -> Text {
  "rgb({@red.round()} {@green.round()} {@blue.round()} / {alpha.round_to(3)})"
}

pub fn fill_oval(pen: Pen, center: Flat, width: F64, height: F64, color: Str) {
  pen.fill_style = color
  pen.begin_path()
  pen.ellipse(center.x, center.y, width.abs(), height.abs(), 0, 0, tau)
  pen.fill()
}

pub fn gradient(pen: Pen, from: Flat, to: Flat, stops: [(F64, Text)]) -> CanvasGradient {
  made = pen.create_linear_gradient(from.x, from.y, to.x, to.y)
  for (at, color) in stops { made.add_color_stop(at, color) }
  made
}

// A number from 0 to 1 that looks random, but is the same in every frame.
pub fn scatter(index: Int, salt: Int = 0) -> F64 {
  ((F64(index) * 12.9898 + F64(salt) * 78.233).sin() * 43_758.5453).floor_mod(1.0)
}

// Runs from 0 to 1 as `value` goes from `from` to `to`, starting and ending gently.
pub fn ease(value: F64, from: F64 = 0.0, to: F64 = 1.0) -> F64 {
  share = ((value - from) / (to - from)).clamp(0.0, 1.0)
  share * share * (3.0 - 2.0 * share)
}

expect rgb(0x102030).toward(rgb(0x304050), 0.5).css() == "rgb(32 48 64 / 1)"
