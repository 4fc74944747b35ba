// Dividing makes two of everything: one for the old plant, and one for the new.

pub table Side | label: Str {
  old_plant    | "Old plant"
  new_plant    | "New plant"
}

pub data Pair<T> { old_plant: T, new_plant: T }

pub fn Pair.of(self, side: Side) -> edit T {
  if side == :old_plant { @old_plant } else { @new_plant }
}

pub fn Pair.map<T, U>(self, change: fn(T) -> U) -> Pair<U> {
  Pair { old_plant: change(@old_plant), new_plant: change(@new_plant) }
}

// The new plant had `part` of the ball's `whole` living lengths, and the old one had the rest.
pub data Share { part: Size, whole: Size } where part <= whole and whole > 0

// The new plant's part of an amount, rounded down.
pub spec fn Share.due(self, amount: Int) -> Int {
  claim if amount >= 0 { result * @whole <= amount * @part < (result + 1) * @whole }

  amount * @part / @whole
}

pub fn Share.of(self, amount: Int) -> Int {
  require amount >= 0
  claim result == @due(amount) and 0 <= result <= amount

  amount * @part / @whole
}
