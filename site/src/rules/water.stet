// The account of a plant's water. Amounts are whole microliters, so nothing is lost to rounding.
// Other files can only change them through `pour`, `move`, `lose` and `split`.
import json { Json }
import ./grid { cell_count }
import ./pair { Pair, Share }

pub const per_ml = 1000

// Water is held in one of the grid's cells, or in the saucer.
pub const saucer = cell_count
pub type Store = Int where 0 <= it <= saucer
pub type Amount = Int where it >= 0

pub type Fate = drained | drunk | evaporated

pub type Water {
  stores: List<Amount>,
  pub readonly poured: Amount = 0,
  pub readonly drained: Amount = 0,
  pub readonly drunk: Amount = 0,
  pub readonly evaporated: Amount = 0,
}
  claim @stores.size == saucer + 1
  // All the water that was poured is held, drained, drunk or evaporated.
  claim @poured == @stores.sum() + @drained + @drunk + @evaporated
  // Water that has left the pot never comes back, or changes its name.
  claim every method {
    @drained >= old @drained and @drunk >= old @drunk and @evaporated >= old @evaporated
  }

pub Water is Json

pub fn Water.new() -> Water {
  claim result.poured == 0

  Water { stores: List.filled(saucer + 1, 0) }
}

pub fn Water.at(self, store: Store) -> Amount { @stores[store] }
pub fn Water.held(self) -> Int { @stores.sum() }

// Whether water has at most gone from one store to another.
pub spec fn has_only_moved(before: Water, after: Water) -> Bool {
  identical(after, Water { ..before, stores: after.stores })
}

// Whether nothing was poured, and whatever the stores have lost was booked as `fate`.
pub spec fn has_only_lost(before: Water, after: Water, fate: Fate) -> Bool {
  after.poured == before.poured
    and (fate == :drained or after.drained == before.drained)
    and (fate == :drunk or after.drunk == before.drunk)
    and (fate == :evaporated or after.evaporated == before.evaporated)
}

pub fn Water.pour(edit self, store: Store, amount: Amount) {
  claim identical(self, Water { ..old self, stores: @stores, poured: old @poured + amount })
  claim @at(store) == old @at(store) + amount

  @stores[store] += amount
  @poured += amount
}

// Moves as much of `wanted` as there is. Nothing moves if `wanted` is below zero.
pub fn Water.move(edit self, from: Store, to: Store, wanted: Int) {
  claim has_only_moved(old self, self)
  claim if wanted <= 0 { identical(self, old self) }

  amount = wanted.clamp(0, @stores[from])
  @stores[from] -= amount
  @stores[to] += amount
}

// Takes as much of `wanted` as there is out of the pot for good.
pub fn Water.lose(edit self, from: Store, wanted: Int, fate: Fate) {
  spec lost = wanted.clamp(0, old @at(from))
  claim @at(from) == old @at(from) - lost and @poured == old @poured
  claim @drained == old @drained + (if fate == :drained { lost } else { 0 })
  claim @drunk == old @drunk + (if fate == :drunk { lost } else { 0 })
  claim @evaporated == old @evaporated + (if fate == :evaporated { lost } else { 0 })

  amount = wanted.clamp(0, @stores[from])
  @stores[from] -= amount
  match fate {
    :drained => @drained += amount
    :drunk => @drunk += amount
    :evaporated => @evaporated += amount
  }
}

pub spec fn is_near(amount: Int, exact: Int) -> Bool { exact - per_ml < amount < exact + per_ml }

// The new plant has its share of every store and every fate, and the old one has the rest.
pub spec fn is_shared_out(whole: Water, share: Share, parts: Pair<Water>) -> Bool {
  (kept, given) = (parts.old_plant, parts.new_plant)
  kept.poured + given.poured == whole.poured
    and is_near(given.poured, share.due(whole.poured))
    and (given.drained == share.due(whole.drained)
      and kept.drained + given.drained == whole.drained)
    and (given.drunk == share.due(whole.drunk) and kept.drunk + given.drunk == whole.drunk)
    and is_near(given.evaporated, share.due(whole.evaporated))
    and kept.evaporated + given.evaporated == whole.evaporated
    and (every store: Store {
      given.at(store) == share.due(whole.at(store))
        and kept.at(store) + given.at(store) == whole.at(store)
    })
}

pub fn Water.split(self, share: Share) -> Pair<Water> {
  claim is_shared_out(self, share, result)
  claim if per_ml <= share.due(@evaporated) <= @evaporated - per_ml {
    result.new_plant.poured % per_ml == 0
  }

  var given = List<Amount>(), kept = List<Amount>()
  for done, amount in @stores {
    invariant 0
      <= @stores[..done].sum() * share.part - given.sum() * share.whole
      <= done * share.whole

    given.push(share.of(amount))
    kept.push(amount - share.of(amount))
  }

  (drained, drunk) = (share.of(@drained), share.of(@drunk))
  others = given.sum() + drained + drunk

  // Rounding down has lost less than a microliter from each store and each fate.
  spec floors = others + share.due(@evaporated)
  prove 0 <= @stores.sum() * share.part - given.sum() * share.whole <= (saucer + 1) * share.whole
  prove 0 <= @poured * share.part - floors * share.whole <= (saucer + 4) * share.whole
  prove 0 <= share.due(@poured) - floors <= saucer + 4

  // The total is made a whole number of milliliters, so that the two totals add up as they're shown
  // too. What has evaporated takes up the difference, as far as there's enough of it.
  rounded = (others + share.of(@evaporated) + per_ml / 2) / per_ml * per_ml
  evaporated = (rounded - others).clamp(0, @evaporated)
  poured = others + evaporated
  Pair {
    old_plant: Water {
      stores: kept,
      poured: @poured - poured,
      drained: @drained - drained,
      drunk: @drunk - drunk,
      evaporated: @evaporated - evaporated,
    },
    new_plant: Water { stores: given, poured, drained, drunk, evaporated },
  }
}

// The account as it's shown, in whole milliliters.
pub data Account { poured: Int, held: Int, drained: Int, drunk: Int, evaporated: Int }

spec fn is_within_a_ml(shown: Int, exact: Int) -> Bool {
  exact - per_ml < shown * per_ml < exact + per_ml
}

// Rounding each figure by itself could lose a milliliter, so this rounds their running totals.
pub fn Water.account(self) -> Account {
  claim result.poured == result.held + result.drained + result.drunk + result.evaporated
  claim is_within_a_ml(result.poured, @poured) and is_within_a_ml(result.held, @held())
  claim is_within_a_ml(result.drained, @drained) and is_within_a_ml(result.drunk, @drunk)
  claim is_within_a_ml(result.evaporated, @evaporated)

  up_to_drained = @drained / per_ml
  up_to_drunk = (@drained + @drunk) / per_ml
  up_to_evaporated = (@drained + @drunk + @evaporated) / per_ml
  Account {
    poured: @poured / per_ml,
    held: @poured / per_ml - up_to_evaporated,
    drained: up_to_drained,
    drunk: up_to_drunk - up_to_drained,
    evaporated: up_to_evaporated - up_to_drunk,
  }
}
