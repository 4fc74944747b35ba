// The potting bench, where the chosen plant lies while it's out of its pot. Time stands still here.
import ../rules/roots { Roots }
import ./can
import ./home

pub table Lens | label: Str {
  roots        | "Roots"
  water        | "Water"
}

pub var is_out = false

// The work is done on a copy of the roots, which the plant takes when it's back in a pot.
pub var ball = Roots()
pub var lens = Lens.roots

// How far the ball has been turned from the way that it stood on the sill.
pub var degrees = 0.0

// The roots are shown as they were at this age, or else as they are now.
var rewound_to: Int? = none
pub live age_shown = @rewound_to else home.plant.age

pub fn tip_out() {
  home.pass_days.stop()
  can.put_down()
  @ball = home.plant.ball
  @lens = :roots
  @degrees = 0.0
  @rewound_to = none
  @is_out = true
}

pub fn put_back() {
  show_today()
  @is_out = false
}

pub fn look_at(chosen: Lens) {
  show_today()
  @lens = chosen
}

pub fn turn_to(angle: F64) { @degrees = (angle + 180.0).floor_mod(360.0) - 180.0 }

pub fn rewind_to(age: Int) {
  replay.stop()
  @lens = :roots
  @rewound_to = age
}

fn show_today() {
  replay.stop()
  @rewound_to = none
}

// Grows the roots again from the first day, in about five seconds.
pub action replay() {
  restart if running

  @lens = :roots
  for step in 0..100 {
    @rewound_to = home.plant.age * step / 100
    await sleep(50ms)
  }

  @rewound_to = none
}
