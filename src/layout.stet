// Where a keyboard's keys are, and what's written on them.

import ./letters

// A position, in whatever unit the caller likes, such as pixels or millimeters.
pub data Point { x: F64, y: F64 }

pub fn Point.is_finite(self) -> Bool { @x.is_finite() and @y.is_finite() }

pub fn Point.distance_to(self, other: Point) -> F64 { (other.x - @x).hypot(other.y - @y) }

// Returns the point that's this share of the way to `other`.
pub fn Point.toward(self, other: Point, share: F64) -> Point {
  // Rounding never takes a point off a level or upright line, which may be a key's edge.
  claim if @x == other.x { result.x == @x }
  claim if @y == other.y { result.y == @y }

  Point { x: between(@x, other.x, share), y: between(@y, other.y, share) }
}

fn between(start: F64, end: F64, share: F64) -> F64 {
  if start == end { start } else { start * (1.0 - share) + end * share }
}

// A rectangle that types any one of its letters. The first letter is its literal reading.
pub data Key { letters: Text, center: Point, width: F64, height: F64 }

pub fn Key.first_letter(self) -> Text {
  claim result == @reading()

  letters.first_letter(@letters)
}

// The first character that a person sees on the key, byte for byte.
pub spec fn Key.reading(self) -> [u8] { letters.reading(@letters) }

// The edges count as part of the key.
pub fn Key.contains(self, point: Point) -> Bool {
  @center.x - @width * 0.5 <= point.x <= @center.x + @width * 0.5
    and @center.y - @height * 0.5 <= point.y <= @center.y + @height * 0.5
}

// Whether the key has a size, and all of its edges are finite.
pub fn Key.has_area(self) -> Bool {
  @width > 0.0
    and (@center.x.abs() + @width * 0.5).is_finite()
    and @height > 0.0
    and (@center.y.abs() + @height * 0.5).is_finite()
}

// Returns the point of the key that's nearest to `point`.
pub fn Key.nearest_to(self, point: Point) -> Point {
  Point {
    x: point.x.clamp(@center.x - @width * 0.5, @center.x + @width * 0.5),
    y: point.y.clamp(@center.y - @height * 0.5, @center.y + @height * 0.5),
  }
}

// Returns how far a point is from the center, in widths and in heights of the key.
pub fn Key.miss(self, point: Point) -> (F64, F64) {
  ((point.x - @center.x) / @width, (point.y - @center.y) / @height)
}

// Each number is a key's position in the list that was given.
pub type LayoutError = no_keys | no_letters(Int) | no_area(Int)

pub LayoutError is Shown {
  fn text(self) -> Text {
    match self {
      :no_keys => "a layout needs at least one key"
      :no_letters(key) => "key {key} has no letters"
      :no_area(key) => "key {key} needs finite edges, and a width and height above 0"
    }
  }
}

// A key's number is its position in `keys`.
pub type Layout { pub readonly keys: List<Key> }
  claim @keys.size > 0
  claim every key in @keys { key.has_area() and not key.letters.is_empty() }

// Keys may differ in size, overlap or leave gaps, and a letter may be on several of them.
pub fn Layout.new(take keys: List<Key>) -> Layout fails LayoutError {
  claim succeeds
    == (old keys.size > 0 and (old keys).all(key => key.has_area() and not key.letters.is_empty()))
  claim if succeeds { identical(result.keys, old keys) }

  if keys.is_empty() { fail :no_keys }
  for number, key in keys {
    if key.letters.is_empty() { fail :no_letters(number) }
    if not key.has_area() { fail :no_area(number) }
  }

  Layout { keys }
}

// Lays out rows of equal keys, such as ["abc def", "ghi jkl"], where spaces separate the keys. Each
// row is centered on the longest one, and the keyboard's top left corner is at (0, 0).
pub fn Layout.of_rows(rows: [Str], key_width: F64, key_height: F64) -> Layout fails LayoutError {
  longest = rows.map(row => row.words().count()).max() else fail :no_keys
  var keys = List<Key>()
  for line, row in rows {
    labels = row.words().list()
    indent = F64(longest - labels.size) / 2.0
    for column, letters in labels {
      center = Point {
        x: (indent + F64(column) + 0.5) * key_width,
        y: (F64(line) + 0.5) * key_height,
      }

      keys.push(Key { letters, center, width: key_width, height: key_height })
    }
  }

  Layout.new(keys)
}

// What these keys read as, one after another.
pub spec fn Layout.reading(self, numbers: [Int]) -> [u8] {
  numbers.flat_map(number => if @keys.get(number) is some(key) { key.reading() } else { [] })
}

// Returns the number of the key that's under a point, or else of the one whose edge is nearest.
// Where keys overlap, the nearest center wins, and any tie goes to the earlier key.
pub fn Layout.key_at(self, point: Point) -> Int {
  claim 0 <= result < @keys.size
  claim if @keys.any(key => key.contains(point)) { @keys[result].contains(point) }

  var best = 0
  for number, key in @keys {
    invariant if @keys[..number].any(seen => seen.contains(point)) { @keys[best].contains(point) }

    if is_nearer(key, @keys[best], point) { best = number }
  }

  best
}

fn is_nearer(key: Key, other: Key, point: Point) -> Bool {
  match (key.contains(point), other.contains(point)) {
    (true, true) => point.distance_to(key.center) < point.distance_to(other.center)
    (true, false) => true
    (false, true) => false
    (false, false) =>
      point.distance_to(key.nearest_to(point)) < point.distance_to(other.nearest_to(point))
  }
}
