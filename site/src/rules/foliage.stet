// The leaves, which are the only clues to what's going on in the pot.
import json { Json }
import ./pair { Pair, Share }
import ./pot { Girth }
import ./species { Species }

pub type Percent = Int where 0 <= it <= 100

// `number` counts the plant's leaves from its first, and `size` is a percentage of a usual leaf.
// `yellow` is harm, which costs the leaf in the end. `warning` looks the same, and costs nothing.
pub data Leaf {
  number: Int,
  size: Int,
  unfurled: Percent = 0,
  yellow: Percent = 0,
  warning: Percent = 0,
  scorch: Percent = 0,
  is_stunted: Bool = false,
}

pub fn Leaf.shown_yellow(self) -> Percent { max(@yellow, @warning) }

// The leaves run from oldest to newest. `bud` is how near the next one is to opening.
pub data Foliage { leaves: List<Leaf>, turgor: Percent = 100, bud: Int = 0 }
pub Foliage is Json

// What the roots have told the leaves today.
pub data Supply {
  quenched: Percent,
  is_suffocating: Bool,
  has_rot: Bool,
  is_pot_bound: Bool,
  living_roots: Int,
}

pub const fewest_leaves = 2
const drooping_below = 75
const scorching_below = 40

// A leaf that shows this much has no green left.
pub const plain_yellow = 60

pub fn Foliage.new() -> Foliage {
  Foliage {
    leaves: List.filled_by(4, number => Leaf { number, size: 62 + 4 * number, unfurled: 100 }),
  }
}

// The microliters that the leaves would like in a day.
pub fn Foliage.thirst(self, kind: Species) -> Int {
  @leaves.sum(leaf => kind.thirst * leaf.size * leaf.unfurled / 10_000)
}

pub fn Foliage.pass_day(edit self, kind: Species, supply: Supply) {
  // No plant dies, however it's treated.
  claim @leaves.size >= min(old @leaves.size, fewest_leaves)
  claim if supply.has_rot and @leaves.size > 0 { shows_rot(self) }

  pace = if supply.quenched > @turgor { max(kind.wilts, 60) } else { kind.wilts }
  @turgor = (@turgor * (100 - pace) + supply.quenched * pace).ceil_div(100).clamp(0, 100)
  for index, edit leaf in @leaves { leaf.age(index, @turgor, supply) }
  if @leaves.size > fewest_leaves and @leaves.find_where(leaf => leaf.is_spent()) is some(index) {
    _ = @leaves.remove(index)
  }

  if @turgor >= drooping_below and not supply.is_suffocating { @bud += 13 }

  // A plant that has been given room is quick to show it.
  if @has_stunted_growth() and not supply.is_pot_bound { @bud = max(@bud, 90) }
  if @bud >= 100 { @open_bud(kind, supply) }

  // This comes last, since the leaf that was oldest this morning may have dropped.
  if supply.has_rot { @warn_of_rot() }
}

// The oldest leaf is fully yellow, is one that a pinch spares, and gives the clue.
pub spec fn shows_rot(foliage: Foliage) -> Bool {
  oldest = foliage.leaves.first() else return false
  clues = foliage.clues()
  (oldest.shown_yellow() >= plain_yellow and oldest.warns_of_rot())
    and (clues.has(:yellowing) and not clues.has(:content))
}

// The oldest leaf has been given the warning, and nothing else has changed.
pub spec fn is_warned(before: Foliage, after: Foliage) -> Bool {
  (after.turgor, after.bud, after.leaves.size) == (before.turgor, before.bud, before.leaves.size)
    and every at, leaf in before.leaves {
      after.leaves[at] == if at == 0 { Leaf { ..leaf, warning: plain_yellow } } else { leaf }
    }
}

pub fn Foliage.warn_of_rot(edit self) {
  claim is_warned(old self, self)

  if not @leaves.is_empty() { @leaves[0].warning = plain_yellow }
}

// The oldest leaves suffer first. Yellow fades if the roots recover, but a scorched tip stays.
fn Leaf.age(edit self, index: Int, turgor: Percent, supply: Supply) {
  @unfurled = min(@unfurled + turgor / 11, 100)
  if turgor < scorching_below { @scorch = min(@scorch + max(5 - index / 2, 1), 100) }
  yellowing = if supply.is_suffocating { max(9 - 2 * index, 0) } else { -4 }
  @yellow = (@yellow + yellowing).clamp(0, 100)
  if yellowing < 0 { @warning = max(@warning + yellowing, 0) }
}

fn Leaf.is_spent(self) -> Bool { @yellow == 100 or @scorch == 100 }

// More roots bear more leaves and larger ones, until they run out of room.
fn Foliage.open_bud(edit self, kind: Species, supply: Supply) {
  size = 75 + min(supply.living_roots / 70, 80)
  @leaves.push(Leaf {
    number: (@leaves.last()?.number else 0) + 1,
    size: if supply.is_pot_bound { size * 6 / 10 } else { size },
    is_stunted: supply.is_pot_bound,
  })

  @bud = if supply.is_pot_bound { -150 } else { 0 }
  can_bear = kind.most_leaves * (45 + min(supply.living_roots / 85, 55)) / 100
  if @leaves.size > max(can_bear, fewest_leaves) { _ = @leaves.remove(0) }
}

pub const fewest_to_split = 2 * fewest_leaves

// Each leaf goes to just one plant, as it was. Both droop as before, and have two leaves or more.
pub spec fn is_shared_out(whole: Foliage, share: Share, parts: Pair<Foliage>) -> Bool {
  (kept, given, count) = (parts.old_plant, parts.new_plant, whole.leaves.size)
  is_permutation(kept.leaves + given.leaves, whole.leaves)
    and given.leaves.size == max(min(share.due(count), count - 2), 2)
    and kept.leaves.size >= 2
    and (kept.turgor, given.turgor) == (whole.turgor, whole.turgor)
}

// The leaves are dealt evenly from oldest to newest, so that each plant has some of both.
pub fn Foliage.split(self, share: Share) -> Pair<Foliage> {
  require @leaves.size >= fewest_to_split
  claim is_shared_out(self, share, result)

  count = @leaves.size
  wanted = share.of(count).clamp(fewest_leaves, count - fewest_leaves)
  var kept = List<Leaf>(), given = List<Leaf>(), owed = count / 2
  for dealt, leaf in @leaves {
    invariant 0 <= owed < count and given.size * count + owed == count / 2 + dealt * wanted
    invariant is_permutation(kept + given, @leaves[..dealt])

    owed += wanted
    if owed >= count {
      owed -= count
      given.push(leaf)
    } else {
      kept.push(leaf)
    }
  }

  Pair { old_plant: Foliage { ..self, leaves: kept }, new_plant: Foliage { ..self, leaves: given } }
}

pub table Clue | sign: Str                        | meaning: Str {
  drooping     | "The leaves are drooping."       | "It's thirsty, or has too few sound roots to drink with."
  yellowing    | "Old leaves are yellowing."      | "Roots somewhere have gone without air."
  scorched     | "Some tips are brown and crisp." | "It has been left dry for too long."
  stunted      | "New leaves are small and pale." | "The roots have run out of room. Time to repot."
  content      | "The leaves are firm and green." | "Whatever is going on down there, it suits them."
}

// A plant that has filled a large pot has no larger one to go to.
pub fn Clue.meaning_in(self, girth: Girth) -> Str {
  if self == :stunted and girth == :large {
    "The roots have run out of room. Time to divide it, or trim them."
  } else {
    @meaning
  }
}

fn Leaf.is_yellowing(self) -> Bool { @shown_yellow() >= 25 }
pub fn Leaf.is_scorched(self) -> Bool { @scorch >= 15 }
fn Foliage.has_stunted_growth(self) -> Bool { @leaves.last()?.is_stunted else false }
pub fn Foliage.is_drooping(self) -> Bool { @turgor < drooping_below }

pub fn Foliage.clues(self) -> List<Clue> {
  var found = List<Clue>()
  if @is_drooping() { found.push(:drooping) }
  if @leaves.any(leaf => leaf.is_yellowing()) { found.push(:yellowing) }
  if @has_stunted_growth() { found.push(:stunted) }
  if @leaves.any(leaf => leaf.is_scorched()) { found.push(:scorched) }
  if found.is_empty() { [:content] } else { found }
}

pub fn Leaf.is_spoiled(self) -> Bool {
  spec alone = Foliage { leaves: [self] }.clues()
  claim result == (alone.has(:yellowing) or alone.has(:scorched))

  @is_yellowing() or @is_scorched()
}

// A warning that hasn't begun to fade may be the only sign of rot.
pub fn Leaf.warns_of_rot(self) -> Bool { @warning >= plain_yellow }

fn Leaf.can_be_pinched(self) -> Bool { @is_spoiled() and not @warns_of_rot() }

// How many leaves a pinch would take. A plant with none left would never drink or bud again.
pub fn Foliage.pinch_count(self) -> Int {
  min(@leaves.count(leaf => leaf.can_be_pinched()), max(@leaves.size - fewest_leaves, 0))
}

spec fn may_go(leaf: Leaf) -> Bool { leaf.is_spoiled() and not leaf.warns_of_rot() }

// Just the promised number have gone, and they're the oldest of those that may. None that may go is
// left, unless it's one of the last two. The rest are as they were, and so are the droop and the
// bud.
pub spec fn is_pinched(before: Foliage, after: Foliage) -> Bool {
  taken = before.pinch_count()
  after.leaves.size == before.leaves.size - taken
    and after.leaves.filter(may_go) == before.leaves.filter(may_go)[taken..]
    and after.leaves.filter(leaf => not may_go(leaf))
      == before.leaves.filter(leaf => not may_go(leaf))
    and (after.leaves.size <= 2 or after.leaves.count(may_go) == 0)
    and (after.turgor, after.bud) == (before.turgor, before.bud)
}

pub fn Foliage.pinch(edit self) {
  claim is_pinched(old self, self)

  // No plant dies of it, and no rot is hidden.
  claim @leaves.size >= min(old @leaves.size, 2)
  claim if (old @leaves).first() is some(oldest) and oldest.warns_of_rot() {
    @leaves.first() == some(oldest) and shows_rot(self)
  }

  var kept = List<Leaf>(), to_take = @pinch_count()
  spec promised = to_take
  for at, leaf in @leaves {
    invariant to_take == max(promised - @leaves[..at].count(may_go), 0)
    invariant kept.size == at - (promised - to_take)
    invariant kept.filter(may_go) == @leaves[..at].filter(may_go)[promised - to_take..]
    invariant kept.filter(it => not may_go(it)) == @leaves[..at].filter(it => not may_go(it))
    invariant if at > 0 and @leaves[0].warns_of_rot() { kept.first() == @leaves.first() }

    if to_take > 0 and leaf.can_be_pinched() { to_take -= 1 } else { kept.push(leaf) }
  }

  @leaves = kept
}
