import ./pot { Finish, Girth, Medium, Pot, Shape }

pub fn plain_pot(
  medium: Medium = :soil,
  finish: Finish = :glazed,
  shape: Shape = :classic,
  girth: Girth = :small,
) -> Pot {
  Pot { shape, girth, finish, layers: [medium; 4] }
}
