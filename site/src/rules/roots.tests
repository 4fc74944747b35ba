// The stem bears 1 and 5. Then 1 bears 2 and 4, and 2 bears 3.
fn forked() -> Roots {
  var roots = Roots()
  for parent in [stem, 1, 2, 1, stem] { roots.sprout(Length { parent, end: point.down }) }
  roots
}

test "a cut takes what's beyond it, and spares the branch beside it" {
  var roots = forked()
  roots.cut(Set.of([2]))
  expect roots.ids() == [1, 4, 5]
  roots.cut(Set.of([1, 99]))
  expect roots.ids() == [5]
}

test "the stem itself can't be cut" {
  var roots = forked()
  roots.cut(Set.of([stem]))
  expect roots.ids() == [1, 2, 3, 4, 5]
}

test "rot kills what's beyond it, and nothing sprouts from the dead" {
  var roots = forked()
  roots.rot(Set.of([2]), 7)
  expect roots.ids().filter(id => roots.lengths.get(id)?.rotted_on == some(7)) == [2, 3]
  roots.sprout(Length { parent: 3, end: point.down })
  roots.sprout(Length { parent: 42, end: point.down })
  expect roots.lengths.size == 5 and roots.living_count() == 3
}

test "a cut agrees with walking from each length to the stem" (parents: List<u8>, cut_at: u8) {
  var roots = Roots()
  for count, parent in parents {
    roots.sprout(Length { parent: Int(parent) % (count + 1), end: point.down })
  }

  cut = Int(cut_at) % (parents.size + 1) + 1
  survivors = roots.ids().filter(id => {
    var at = id
    while at != stem and at != cut { at = roots.lengths.get(at)?.parent else stem }
    at == stem
  })

  roots.cut(Set.of([cut]))
  expect roots.ids() == survivors
}

test "roots are saved by the letters that older saves have" {
  text = `{"lengths":[[1,{"p":0,"e":{"x":1,"y":2,"z":3},"b":4,"h":5,"v":6,"c":7}]],"next_id":2}`
  ball = json.decode<Roots>(text)
  end = Point { x: 1.0, y: 2.0, z: 3.0 }
  expect ball.lengths[1]
    == Length { parent: stem, end, born: 4, pot_number: 5, vigor: 6, circles: 7 }
  expect json.encode(ball) == text
}
