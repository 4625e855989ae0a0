fn square(letters: Str, x: F64, side: F64) -> Key {
  Key { letters, center: Point { x, y: 0.0 }, width: side, height: side }
}

test "shorter rows are centered" {
  layout = Layout.of_rows(["a b c", "de f"], 10.0, 20.0)
  expect layout.keys.map(key => key.letters) == ["a", "b", "c", "de", "f"]
  expect layout.keys[0].center == Point { x: 5.0, y: 10.0 }
  expect layout.keys[3].center == Point { x: 10.0, y: 30.0 }
}

test "a layout needs keys, and each key needs letters" {
  expect Layout.new([]) fails :no_keys
  expect Layout.of_rows([], 1.0, 1.0) fails :no_keys
  expect Layout.of_rows([" "], 1.0, 1.0) fails :no_keys
  expect Layout.new([square("a", 0.0, 1.0), square("", 1.0, 1.0)]) fails :no_letters(1)
}

test "a key needs a place and a size" {
  bad = each(0.0, -1.0, F64.nan(), F64.infinity())
  expect Layout.new([Key { ..square("a", 0.0, 1.0), width: bad }]) fails :no_area(0)
  expect Layout.new([Key { ..square("a", 0.0, 1.0), height: bad }]) fails :no_area(0)
  expect Layout.new([square("a", F64.nan(), 1.0)]) fails :no_area(0)
}

test "a key contains its edges, and nothing past them" {
  key = Key { letters: "a", center: Point { x: 10.0, y: 20.0 }, width: 4.0, height: 8.0 }
  expect key.contains(Point { x: each(8.0, 12.0), y: each(16.0, 24.0) })
  (x, y) = each((7.99, 20.0), (12.01, 20.0), (10.0, 15.99), (10.0, 24.01))
  expect not key.contains(Point { x, y })
}

test "a point belongs to the key under it, or else to the nearest edge" {
  layout = Layout.new([square("a", 0.0, 100.0), square("b", 65.0, 10.0)])

  // All three are much nearer to the small key's center.
  expect layout.key_at(Point { x: 49.0, y: 0.0 }) == 0
  expect layout.key_at(Point { x: 54.0, y: 0.0 }) == 0
  expect layout.key_at(Point { x: 56.0, y: 0.0 }) == 1
}

test "where keys overlap, the nearest center wins, and then the earlier key" {
  layout = Layout.new([square("a", 0.0, 10.0), square("b", 4.0, 10.0)])
  expect layout.key_at(Point { x: 3.0, y: 0.0 }) == 1
  expect layout.key_at(Point { x: 2.0, y: 0.0 }) == 0
}
