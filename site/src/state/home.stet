// The sill, which of its plants is being looked at, and the passing of time. Only this file can
// change the sill, and it makes each change inside `saving.at_once` or `saving.when_quiet`.
import widgets/toasts
import ../rules/bed { Spout }
import ../rules/halves { Halves }
import ../rules/hand_me_downs
import ../rules/pair { Pair }
import ../rules/plant { Name, Potting }
import ../rules/pot { Pot }
import ../rules/roots { Roots }
import ../rules/sill { Resident, Routine, Sill, most_plants }
import ../rules/species { Species }
import ../rules/water { Amount }
import ./bench
import ./dividing
import ./other_tabs
import ./saving

// A sill is too large to save at every change, so this is a working copy.
pub var sill = saving.saved.sill else hand_me_downs.first_sill()
pub var chosen = saving.saved.chosen.clamp(0, @sill.residents.size - 1)

pub live plant = @sill.residents[@chosen].plant
pub live routine = @sill.residents[@chosen].routine

pub fn choose(index: Int) { @chosen = index.clamp(0, @sill.residents.size - 1) }

pub fn is_full() -> Bool { @sill.residents.size >= most_plants }

// This is for a sill that another tab has saved, so it isn't saved again.
pub fn replace_sill(theirs: Sill, index: Int) {
  @sill = theirs
  choose(index)
}

// A plant is known by its seed, so no two on the sill may have the same.
fn unused_seed() -> u32 {
  loop {
    seed = u32(Random.below(1_000_000_000))
    if @sill.residents.all(resident => resident.plant.seed != seed) { return seed }
  }
}

// Returns false if the sill is full.
pub fn pot_up_cutting(name: Name, kind: Species, pot: Pot) -> Bool {
  saving.at_once(() => {
    if is_full() { return false }
    adopt(Resident(name, kind, unused_seed(), pot))
    other_tabs.mark_work("the cutting called {name}")
    true
  })
}

fn adopt(resident: Resident) {
  proved require not is_full()

  @sill.residents.push(resident)
  choose(@sill.residents.size - 1)
}

// The plant is known by its seed, since the sill may have changed while the player was asked.
pub fn give_away(seed: u32) {
  _ = saving.at_once(() => {
    index = @sill.residents.find_where(resident => resident.plant.seed == seed) else return false
    if @sill.residents.size == 1 { return false }
    _ = @sill.residents.remove(index)
    choose(@chosen)
    true
  })
}

// A tab that was frozen may have promised leaves that another has since changed.
pub fn pinch(promised: Int) {
  (name, seed) = (copy @plant.name, @plant.seed)
  is_pinched = saving.at_once(() => {
    if @plant.seed != seed or @plant.foliage.pinch_count() != promised { return false }
    @sill.pinch(@chosen)
    true
  })

  if not is_pinched {
    toasts.show("{name} has just changed, so nothing was pinched off.", kind: :warning)
  }
}

// Returns false if another tab has changed the plant, which takes it off the bench.
pub fn put_back(ball: Roots) -> Bool {
  saving.at_once(() => {
    if not bench.is_out { return false }
    if ball != @plant.ball { other_tabs.mark_work("the work on {@plant.name}'s roots") }
    if not @sill.residents[@chosen].plant.put_back(ball) { panic("the ball was trimmed to fit") }
    true
  })
}

// Returns false as `put_back` does.
pub fn repot(ball: Roots, pot: Pot) -> Bool {
  saving.at_once(() => {
    if not bench.is_out { return false }
    if not @sill.residents[@chosen].plant.repot(ball, pot) { panic("the ball fits its new pot") }
    other_tabs.mark_work("{@plant.name}'s repotting")
    true
  })
}

// Returns false if another tab has changed the plant or filled the sill, which calls it off.
pub fn divide(halves: Halves, pots: Pair<Pot>, name: Name) -> Bool {
  saving.at_once(() => {
    if not dividing.is_potting { return false }
    potting = Potting { halves, pots, name, seed: unused_seed() }
    if not @sill.divide(@chosen, potting) { panic("the plant can be divided, and both halves fit") }
    other_tabs.mark_work("{@plant.name}'s division")
    choose(@chosen + 1)
    true
  })
}

pub fn water_plant(spout: Spout, ml: Amount) { tend(resident => resident.plant.water(spout, ml)) }
pub fn empty_saucer() { tend(resident => resident.plant.empty_saucer()) }
pub fn set_routine(changed: Routine) { tend(resident => resident.routine = changed) }

fn tend(change: fn(edit Resident)) {
  saving.when_quiet(() => change(edit @sill.residents[@chosen]))
}

pub var days_to_wait = 0

pub fn wait_for(days: Int) { @days_to_wait += days }
pub fn stop_waiting() { @days_to_wait = 0 }

// The days go by one at a time, so that the leaves can be watched, and stop if a plant needs the
// player.
task pass_days {
  run while @days_to_wait > 0

  while @days_to_wait > 0 {
    var wilting = List<Text>()
    saving.when_quiet(() => wilting = @sill.pass_day())
    for name in wilting { toasts.show("{name} has begun to droop.", kind: :warning) }
    await sleep(if @days_to_wait > 7 { 110ms } else { 220ms })
    @days_to_wait = if wilting.is_empty() { @days_to_wait - 1 } else { 0 }
  }
}
