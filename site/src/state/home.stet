// The sill, which of its plants is being looked at, and the passing of time.
import json { Json }
import router
import storage
import widgets/toasts
import ../rules/bed { Spout }
import ../rules/hand_me_downs
import ../rules/plant { Potting }
import ../rules/pot { Pot }
import ../rules/roots { Roots }
import ../rules/sill { Resident, Routine, Sill, most_plants }
import ../rules/water { Amount }
import ./bench
import ./can
import ./dividing
import ./old_save { Unreadable }

// Each cutting, trim, repotting and division leaves a mark, which every save that builds on it
// keeps. The sill alone can't tell one that was saved over from one that was later given away.
pub data Saved { sill: Sill? = none, chosen: Int = 1, marks: List<Int> = [] }
pub Saved is Json

pub const save_key = "time-to-repot"

live saved = storage.slot(save_key, Saved {}, on.outside_change: follow_other_tab())

// A sill is too large to save at every change, so this is a working copy.
pub var sill = @saved.value.sill else hand_me_downs.first_sill()
pub var chosen = @saved.value.chosen.clamp(0, @sill.residents.size - 1)
var marks = @saved.value.marks
var unsaved_changes = 0

// What has been done in this tab, and what to call it if it's lost.
data Work { mark: Int, name: Text }
var own_work = List<Work>()

// An old save that can't be read, and is too large to keep beside the sill.
pub var save_in_the_way: Unreadable? = none
var warns_of_unreadable_save = @saved.is_unreadable

// A change counts as saved only once it's been stored.
tested claim if @saved.has_failed { @unsaved_changes > 0 }

pub live plant = @sill.residents[@chosen].plant
pub live routine = @sill.residents[@chosen].routine

pub fn choose(index: Int) { @chosen = index.clamp(0, @sill.residents.size - 1) }

pub fn is_full() -> Bool { @sill.residents.size >= most_plants }

// A plant is known by its seed, so no two on the sill may have the same.
pub fn unused_seed() -> u32 {
  loop {
    seed = u32(Random.below(1_000_000_000))
    if @sill.residents.all(resident => resident.plant.seed != seed) { return seed }
  }
}

pub fn adopt(resident: Resident) {
  proved require not is_full()

  @sill.residents.push(resident)
  choose(@sill.residents.size - 1)
  mark_work("the cutting called {@plant.name}")
  save_at_once()
}

// The plant is known by its seed, since the sill may have changed while the player was asked.
pub fn give_away(seed: u32) {
  catch_up()
  index = @sill.residents.find_where(resident => resident.plant.seed == seed) else return
  if @sill.residents.size == 1 { return }
  _ = @sill.residents.remove(index)
  choose(@chosen)
  save_at_once()
}

pub fn water_plant(spout: Spout, ml: Amount) { tend(resident => resident.plant.water(spout, ml)) }
pub fn empty_saucer() { tend(resident => resident.plant.empty_saucer()) }
pub fn set_routine(changed: Routine) { tend(resident => resident.routine = changed) }

// A tab that was frozen may have promised leaves that another has since changed.
pub fn pinch(promised: Int) {
  (name, seed) = (copy @plant.name, @plant.seed)
  catch_up()
  if @plant.seed != seed or @plant.foliage.pinch_count() != promised {
    toasts.show("{name} has just changed, so nothing was pinched off.", kind: :warning)
    return
  }

  @sill.pinch(@chosen)
  save_at_once()
}

pub fn put_back(ball: Roots) {
  if ball != @plant.ball { mark_work("the work on {@plant.name}'s roots") }
  if not @sill.residents[@chosen].plant.put_back(ball) { panic("the ball was trimmed to fit") }
  save_at_once()
}

pub fn repot(ball: Roots, pot: Pot) {
  if not @sill.residents[@chosen].plant.repot(ball, pot) { panic("the ball fits its new pot") }
  mark_work("{@plant.name}'s repotting")
  save_at_once()
}

pub fn divide(potting: Potting) {
  if not @sill.divide(@chosen, potting) { panic("the plant can be divided, and both halves fit") }
  mark_work("{@plant.name}'s division")
  choose(@chosen + 1)
  save_at_once()
}

fn mark_work(name: Str) {
  mark = Random.below(1_000_000_000_000)
  @marks.push(mark)
  @own_work.push(Work { mark, name })
}

// These changes can come many times a second, so they're saved once they've stopped.
fn tend(change: fn(edit Resident)) {
  change(edit @sill.residents[@chosen])
  @unsaved_changes += 1
}

pub var days_to_wait = 0

pub fn wait_for(days: Int) { @days_to_wait += days }
pub fn stop_waiting() { @days_to_wait = 0 }

// The days go by one at a time, so that the leaves can be watched, and stop if a plant needs the
// player.
task pass_days {
  run while @days_to_wait > 0

  while @days_to_wait > 0 {
    wilting = @sill.pass_day()
    @unsaved_changes += 1
    for name in wilting { toasts.show("{name} has begun to droop.", kind: :warning) }
    await sleep(if @days_to_wait > 7 { 110ms } else { 220ms })
    @days_to_wait = if wilting.is_empty() { @days_to_wait - 1 } else { 0 }
  }
}

// A tab that's frozen hears nothing from the others.
pub fn catch_up() { @saved.read_again() }

fn working_copy() -> Saved { Saved { sill: @sill, chosen: @chosen, marks: @marks } }

fn save() {
  catch_up()

  // Once the slot has failed, it no longer hears other tabs, and would put back an old save that
  // had been thrown away. So it isn't asked to save while one is in the way.
  check_room()
  if @unsaved_changes == 0 or @save_in_the_way is not none { return }

  // Unlike `set`, this won't erase what another tab saved after a save of ours had failed.
  latest = working_copy()
  @saved.change(it => it = copy latest)
  if not @saved.has_failed { @unsaved_changes = 0 }
}

fn check_room() {
  @save_in_the_way = if @unsaved_changes > 0 or @saved.is_unreadable {
    old_save.in_the_way_of(working_copy(), @saved.is_unreadable)
  } else {
    none
  }
}

pub fn throw_away(text: Unreadable) {
  if old_save.remove(text) { @unsaved_changes += 1 }
  @warns_of_unreadable_save = false
  save()
}

// A change that waits to be saved is lost if another tab saves first.
fn save_at_once() {
  @unsaved_changes += 1
  save()
}

task save_when_quiet {
  restart on @unsaved_changes

  await sleep(600ms)
  save()
}

task save_on_coming_and_going {
  loop {
    await Window.wait_for(["pageshow", "pagehide", "visibilitychange", "focus", "blur"])
    save()
  }
}

task watch_room {
  restart on @saved.is_unreadable

  check_room()
}

task tell_of_unreadable_save {
  run while @warns_of_unreadable_save

  // Only a toast that has a button goes when its task is stopped.
  _ = await toasts.show_with_button(
    "Your saved plants couldn't be read, so these are new ones.",
    "OK",
    kind: :error,
    duration: 0s,
  )
}

task guard_unsaved_sill {
  run while @saved.has_failed or (@save_in_the_way is not none and @unsaved_changes > 0)

  await router.ask_before_leaving("Your plants couldn't be saved. Leave anyway?")
}

// The latest save wins. This tab stays with its plant, which stays on the bench if it's unchanged.
fn follow_other_tab() {
  theirs = @saved.value.sill else return
  stop_waiting()
  can.put_down()
  index = theirs.residents.find_where(resident => resident.plant.seed == @plant.seed) else @chosen
  if theirs.residents.get(index)?.plant != some(@plant) { bench.drop_stale_work() }
  @sill = theirs
  @marks = @saved.value.marks
  tell_of_lost_work()
  @unsaved_changes = 0
  @save_in_the_way = none
  choose(index)
  if is_full() { dividing.give_up_for_lack_of_room() }
}

fn tell_of_lost_work() {
  for work in @own_work.filter(work => not @marks.has(work.mark)) {
    words = "Another tab has saved over this one, so {work.name} was lost."
    toasts.show(words, kind: :warning, duration: 0s)
  }

  @own_work.retain(work => @marks.has(work.mark))
}
