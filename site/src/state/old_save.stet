// A save that can't be read is copied aside before it's replaced, and may leave no room for the
// sill.
import json
import widgets/toasts
import ./saving { Saved, save_key }

pub type Unreadable = Text where json.try_decode<Saved>(it) is none

// One that's too large to keep beside the sill. The panel offers to throw it away.
pub var in_the_way: Unreadable? = none

var has_said_yes = false

pub fn check_room() {
  @in_the_way = if saving.is_owed or saving.is_unreadable {
    in_the_way_of(saving.working_copy(), saving.is_unreadable)
  } else {
    none
  }
}

pub fn withdraw_offer() { @in_the_way = none }

pub fn throw_away(text: Unreadable) {
  if remove(text) { saving.owe_save() }
  @has_said_yes = true
  saving.save()
}

task watch_room {
  restart on saving.is_unreadable

  check_room()
}

task tell_of_unreadable_save {
  run while saving.began_unreadable and not @has_said_yes

  // Only a toast that has a button goes when its task is stopped.
  _ = await toasts.show_with_button(
    "Your saved plants couldn't be read, so these are new ones.",
    "OK",
    kind: :error,
    duration: 0s,
  )
}

// The slot keeps its copies under this key, and then under numbered ones that begin with it.
const aside_key = "{save_key}.unread"
const trial_key = "{save_key}.trial-of-room"

fn keys_aside() -> List<Text> {
  Storage.keys(:local).filter(key => key.starts_with(aside_key))
}

// The largest save that can't be read, if `latest` would fit without those and doesn't beside them.
pub fn in_the_way_of(latest: Saved, replaces_unreadable: Bool) -> Unreadable? {
  claim before Storage.set(_, key, _) { key == trial_key }

  keys = keys_aside()
  if keys.is_empty() and not replaces_unreadable { return none }
  replaced = Storage.get(:local, save_key) else ""
  (old_size, new_size) = (replaced.utf16_size(), json.encode(latest).utf16_size())
  growth = new_size - old_size
  if has_room(if replaces_unreadable { max(old_size, new_size) } else { growth }) { return none }

  var found = keys.filter_map(key => Unreadable.of(try Storage.get(:local, key)))
  if not has_room(growth - found.sum(text => text.utf16_size())) { return none }
  if Unreadable.of(replaced) is some(text) { found.push(text) }
  found.max_by(text => text.size)
}

// Browsers differ in how much they keep, and tell only by refusing.
fn has_room(characters: Int) -> Bool {
  if characters <= 0 { return true }
  fits = Storage.set(:local, trial_key, "x".repeat(characters))
  _ = Storage.set(:local, trial_key, none)
  fits
}

// The save is known by its text, since another tab may have replaced it while the player was asked.
// Returns whether it was still there.
pub fn remove(text: Unreadable) -> Bool {
  claim before Storage.set(area, key, _) {
    last Storage.get(area, key) returned some(found) and found == text
  }

  var was_there = false
  for key in keys_aside() + [save_key] {
    if Storage.get(:local, key) is some(found) and found == text {
      was_there = Storage.set(:local, key, none)
    }
  }

  was_there
}
