// Saving the sill in the browser. Every change to it is made through `at_once` or `when_quiet`.
import json { Json }
import router
import storage
import ../rules/sill { Sill }
import ./home
import ./old_save
import ./other_tabs

pub data Saved { sill: Sill? = none, chosen: Int = 1, marks: List<Int> = [] }
pub Saved is Json

pub const save_key = "time-to-repot"

live slot = storage.slot(save_key, Saved {}, on.outside_change: take_outside_save())

pub live saved = @slot.value
pub live is_unreadable = @slot.is_unreadable
pub var began_unreadable = @slot.is_unreadable

var unsaved_changes = 0
pub live is_owed = @unsaved_changes > 0

// A change counts as saved only once it's been stored.
tested claim if @slot.has_failed { @unsaved_changes > 0 }

// For a change that a player would mind losing. This first catches up with other tabs, which may
// replace the sill and clear the bench. So `change` has to check that it still applies, and return
// false if it doesn't. The result is whether the change was made. To have the player told if
// another tab saves over it, `change` also calls `other_tabs.mark_work`.
pub fn at_once(change: fn() -> Bool) -> Bool {
  catch_up()
  if not change() { return false }
  save_at_once()
  true
}

// For a change that can come many times a second. It's saved once they've stopped, and is lost if
// another tab saves first.
pub fn when_quiet(change: fn()) {
  change()
  owe_save()
}

pub fn owe_save() { @unsaved_changes += 1 }

// It's claimed in app.stet that the tab has caught up before this is called.
fn save_at_once() {
  owe_save()
  save()
}

// A tab that's frozen hears nothing from the others.
fn catch_up() { @slot.read_again() }

fn take_outside_save() {
  sill = @saved.sill else return
  other_tabs.follow(sill, @saved.marks)
  @unsaved_changes = 0
  old_save.withdraw_offer()
}

pub fn working_copy() -> Saved {
  Saved { sill: home.sill, chosen: home.chosen, marks: other_tabs.marks }
}

pub fn save() {
  catch_up()

  // Once the slot has failed, it no longer hears other tabs, and would put back an old save that
  // had been thrown away. So it isn't asked to save while one is in the way.
  old_save.check_room()
  if not @is_owed or old_save.in_the_way is not none { return }

  // Unlike `set`, this won't erase what another tab saved after a save of ours had failed.
  latest = working_copy()
  @slot.change(it => it = copy latest)
  if not @slot.has_failed { @unsaved_changes = 0 }
}

task save_after_quiet {
  restart on @unsaved_changes

  await sleep(600ms)
  save()
}

task save_on_coming_and_going {
  loop {
    await Window.wait_for(["pageshow", "pagehide", "visibilitychange", "focus", "blur"])
    save()
  }
}

task guard_unsaved_sill {
  run while @slot.has_failed or (old_save.in_the_way is not none and @is_owed)

  await router.ask_before_leaving("Your plants couldn't be saved. Leave anyway?")
}
