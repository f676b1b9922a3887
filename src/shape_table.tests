// With so few bytes to choose from, generated keys often repeat or begin with one another.
type FewBytes = u8 where it <= 1

test "it numbers keys as a plain list does, even if every hash collides" (
  trees: List<(Kind, List<FewBytes>)>,
) {
  var shapes = ShapeTable.new(each(golden_ratio, 0)), seen = List<(Kind, List<u8>)>()
  for (kind, bytes) in trees + trees {
    key = bytes.map(byte => u8(byte))
    seen.push_unique((kind, key))
    expect Int(shapes.intern(kind, key)) == seen.find((kind, key))
  }
}

test "a factor of 0 does make every hash collide" (kind: Kind, key: List<u8>) {
  expect hash_of(kind, key, 0) == 0
}

test "keys keep their numbers as the table grows" {
  var shapes = ShapeTable.new()
  for _ in 0..2 {
    for number in 0..5000 { expect Int(shapes.intern(:word, "name-{number}")) == number }
  }
}

test "similar keys are spread over the slots" {
  homes = Set.of(List.filled_by(4096, n => hash_of(:word, "name-{n}", golden_ratio) % 8192))
  expect homes.size > 3000  // A random function would give about 3,220.
}
