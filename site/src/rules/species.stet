// `needs_air` is the share of air, in thousandths, below which roots begin to suffocate. `thirst`
// is the microliters that a full leaf drinks in a day, and `wilts` is the percentage of a shortage
// that shows in the leaves by the next day.
pub table Species | label: Str | needs_air: Int | thirst: Int | wilts: Int | most_leaves: Int
    | likes: Str {
  pilea       | "Pilea"       | 125 | 2600 | 35 | 22 | "Likes a good drink, and then time to dry a little."
  peace_lily  | "Peace lily"  | 60  | 3400 | 65 | 18 | "Likes to stay damp, and faints the moment it isn't."
  monstera    | "Monstera"    | 150 | 4600 | 28 | 11 | "Likes damp bark, with plenty of air at its roots."
  snake_plant | "Snake plant" | 210 | 900  | 6  | 12 | "Likes grit and neglect. Rots if it's kept wet."
}

// The share of air at which a root is quite content.
pub fn Species.comfort(self) -> Int { @needs_air + 60 }
