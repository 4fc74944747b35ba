// The way out for a player whose old save leaves no room for a new one.
import widgets/dialog
import ../state/old_save

pub view OldSaveOffer() {
  <div class="old-save" role="alert">
    <p>
      "Your plants can't be saved, because an old save that can't be read is too large to keep beside them."
    </p>
    <button on.click={await ask()}>"Throw away the old save"</button>
  </div>
}

fn ask() {
  asked_about = copy old_save.in_the_way else return
  if await dialog.confirm(
    "Throw away the old save?",
    detail: "The old plants won't come back. The ones on your sill now will be saved instead.",
    accept: "Throw it away",
    is_destructive: true,
  ) {
    old_save.throw_away(asked_about)
  }
}
