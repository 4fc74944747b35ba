// What this tab does when another has saved, and how it knows that its own work was saved over.
import widgets/toasts
import ../rules/sill { Sill }
import ./bench
import ./can
import ./dividing
import ./home
import ./saving

// Each cutting, trim, repotting and division leaves a mark, which every save that builds on it
// keeps. The sill alone can't tell one that was saved over from one that was later given away.
pub var marks = saving.saved.marks

// What has been done in this tab, and what to call it if it's lost.
data Work { mark: Int, name: Text }
var own_work = List<Work>()

pub fn mark_work(name: Str) {
  mark = Random.below(1_000_000_000_000)
  @marks.push(mark)
  @own_work.push(Work { mark, name })
}

// The latest save wins. This tab stays with its plant, which stays on the bench if it's unchanged.
pub fn follow(theirs: Sill, their_marks: [Int]) {
  home.stop_waiting()
  can.put_down()
  index =
    theirs.residents.find_where(resident => resident.plant.seed == home.plant.seed) else home.chosen
  if theirs.residents.get(index)?.plant != some(home.plant) { bench.drop_stale_work() }
  home.replace_sill(theirs, index)
  @marks = their_marks
  tell_of_lost_work()
  if home.is_full() { dividing.give_up_for_lack_of_room() }
}

fn tell_of_lost_work() {
  for work in @own_work.filter(work => not @marks.has(work.mark)) {
    words = "Another tab has saved over this one, so {work.name} was lost."
    toasts.show(words, kind: :warning, duration: 0s)
  }

  @own_work.retain(work => @marks.has(work.mark))
}
