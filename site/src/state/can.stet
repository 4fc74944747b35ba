// The watering can. It pours a measured dose from a button, or for as long as it's held on a pot.
import ../rules/bed { Spout }
import ./home

// `ml` is what this pour has given so far.
pub data Pour { plant: Int, spout: Spout, ml: Int = 0 }

pub var pour: Pour? = none
var is_held = false

// Where the can would pour if it were pressed now.
pub var hovering: Spout? = none

pub action pour_dose() {
  restart if running

  @is_held = false
  @pour = Pour { plant: home.chosen, spout: home.routine.place.spout, ml: home.routine.ml }
  home.water_plant(home.routine.place.spout, home.routine.ml)
  await sleep(1100ms)
  @pour = none
}

pub fn hold(spout: Spout) {
  pour_dose.stop()
  @pour = Pour { plant: home.chosen, spout }
  @is_held = true
}

// A held can that's moved off the pot goes on pouring where it last was.
pub fn aim(spout: Spout?) {
  @hovering = spout
  if @is_held and spout is some(aimed) and edit @pour is some(pour) { pour.spout = aimed }
}

pub fn let_go() {
  if @is_held { @pour = none }
  @is_held = false
}

// A larger pot gets a faster stream. The stream stops if another plant is chosen.
task stream {
  run while @is_held

  while edit @pour is some(pour) and pour.plant == home.chosen {
    ml = 5 * (Int(home.plant.bed.pot.girth) + 1)
    pour.ml += ml
    home.water_plant(pour.spout, ml)
    await sleep(100ms)
  }

  let_go()
}

pub fn put_down() {
  pour_dose.stop()
  @is_held = false
  @pour = none
  @hovering = none
}
