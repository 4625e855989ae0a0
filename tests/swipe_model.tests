// Compares swipes with a model that tries every way to match every word's letters with the path.

import nearkeys { Decoder, Point, Word }
import ./helpers/generated { KeyNumber, Spot, four_keys }
import ./helpers/paths { slowed }

// The model's own account of `four_keys`.
const keys: List<(Text, Point)> = [
  ("ab", Point { x: 0.5, y: 0.5 }),
  ("c", Point { x: 1.5, y: 0.5 }),
  ("d", Point { x: 0.5, y: 1.5 }),
  ("b", Point { x: 1.5, y: 1.5 }),
]

// Each move is a quarter of a key, so a steady path's samples are its own points.
table Move | x: F64 | y: F64 {
  left     | -1.0   | 0.0
  right    | 1.0    | 0.0
  up       | 0.0    | -1.0
  down     | 0.0    | 1.0
}

fn squared_distance(a: Point, b: Point) -> F64 { (a.x - b.x).powi(2) + (a.y - b.y).powi(2) }

fn touch(center: Point, point: Point) -> F64 { min(squared_distance(center, point) / 0.32, 10.0) }

// The cost of following `path` on the way from one center to another.
fn travel(path: [Point], a: Point, b: Point) -> F64 {
  (x, y) = (b.x - a.x, b.y - a.y)
  var total = 0.0
  for at in 1..path.size {
    (last, point) = (path[at - 1], path[at])
    var nearest = a, progress = 0.0
    if a != b {
      share = (((point.x - a.x) * x + (point.y - a.y) * y) / (x * x + y * y)).clamp(0.0, 1.0)
      nearest = Point { x: a.x + share * x, y: a.y + share * y }
      progress = ((point.x - last.x) * x + (point.y - last.y) * y) / x.hypot(y)
    }

    length = squared_distance(last, point).sqrt()
    total += length * squared_distance(point, nearest) / 0.98 + 3.0 * (length - progress)
  }

  total
}

fn centers_of(letter: Str) -> List<Point> {
  keys.filter(key => key.0.contains(letter)).map(key => key.1)
}

// The cost of the rest of a word, whose last letter was matched with `center` at the path's start.
fn rest_cost(letters: Str, path: [Point], center: Point) -> F64 {
  if letters.is_empty() {
    return if path.size == 1 { 0.0 } else { F64.infinity() }
  }

  var best = F64.infinity()
  for next in centers_of(letters[..1]) {
    if next == center {
      best = min(best, rest_cost(letters[1..], path, center))
      continue
    }

    for at, point in path {
      here = travel(path[..at + 1], center, next) + touch(next, point)
      best = min(best, here + rest_cost(letters[1..], path[at..], next))
    }
  }

  best
}

fn word_cost(word: Str, path: [Point]) -> F64 {
  var best = F64.infinity()
  for first in centers_of(word[..1]) {
    for at in 0..path.size {
      lingering = touch(first, path[0]) + travel(path[..at + 1], first, first)
      best = min(best, lingering + rest_cost(word[1..], path[at..], first))
    }
  }

  best
}

fn walk(start: Spot, moves: [Move?]) -> List<Point> {
  var path: List<Point> = [start.point()]
  for move in moves.filter_map(it => it) {
    last = path[path.size - 1]
    path.push(Point { x: last.x + move.x / 4.0, y: last.y + move.y / 4.0 })
  }

  path
}

// Whether some points are all inside one key, or all within 0.7 of each other both across and down.
fn is_one_place(points: [Point]) -> Bool {
  keys.any(key => points.all(it => are_within(0.5, it, key.1)))
    or points.all(a => points.all(b => are_within(0.7, a, b)))
}

fn are_within(gap: F64, a: Point, b: Point) -> Bool {
  (a.x - b.x).abs() <= gap and (a.y - b.y).abs() <= gap
}

fn degrees_turned(path: [Point], at: Int) -> Int {
  if at == 0 or at == path.size - 1 { return 0 }
  (before, after) = (path[at - 1], path[at + 1])
  if before == after { 180 } else if before.x == after.x or before.y == after.y { 0 } else { 90 }
}

// Replaces each stretch of a walk that turns through over 500 degrees in one place by its mean.
fn without_trembling(path: [Point]) -> List<Point> {
  var steady = List<Point>(), start = 0
  while start < path.size {
    var end = path.size
    while not is_one_place(path[start..end]) { end -= 1 }
    var turned = 0
    for at in start..end { turned += degrees_turned(path, at) }
    stretch = if turned > 500 { path[start..end] } else { path[start..start + 1] }
    count = F64(stretch.size)
    steady.push(Point { x: stretch.sum(it => it.x / count), y: stretch.sum(it => it.y / count) })
    start += stretch.size
  }

  steady
}

// The points that a walk is scored at: a quarter of a key apart at most, with no trembling.
fn samples_of(path: [Point]) -> List<Point> {
  steady = without_trembling(path)
  var samples: List<Point> = [steady[0]]
  for at, point in steady {
    last = samples[samples.size - 1]
    gap = last.distance_to(point)
    if gap >= 0.25 or (gap > 0.0 and at == steady.size - 1) {
      samples.extend(slowed([last, point], 0.25)[1..])
    }
  }

  samples
}

test "a swipe's scores agree with the model" (start: Spot, moves: [Move?; 10]) {
  texts = "a b c ab ad bb ca cb cd dc abc aca bcb cad cdd dba".words().list()
  words = texts.map(text => Word { text, weight: F64(text.size) })
  path = walk(start, moves)

  var decoder = Decoder(four_keys(), words)
  decoder.swipe(path)
  actual = decoder.suggestions(99)
  expect actual.map(it => it.word[..]).sorted() == texts.sorted()
  expect actual.is_sorted_by(it => -it.score)
  for found in actual {
    expected = (F64(found.word.size) / 3.0).ln() - word_cost(found.word, samples_of(path))

    // The decoder rounds each of at most 14 terms to a thousandth.
    expect (found.score - expected).abs() < 0.00701
  }
}

// Unlike a `Gesture`, its swipe is a walk, whose samples the model can work out.
type ModelGesture = tap(Spot) | press(KeyNumber) | swipe(Spot, [Move?; 4])

// The cheapest way to share a word's letters among the gestures. Any left over cost `unfinished`.
fn mixed_cost(word: Str, gestures: [ModelGesture], unfinished: F64) -> F64 {
  gesture = gestures.first() else return if word.is_empty() { 0.0 } else { unfinished }
  var best = F64.infinity()
  for size in 1..=word.size {
    rest = mixed_cost(word[size..], gestures[1..], unfinished)
    best = min(best, gesture_cost(gesture, word[..size]) + rest)
  }

  best
}

fn gesture_cost(gesture: ModelGesture, letters: Str) -> F64 {
  match gesture {
    :swipe(start, moves) => word_cost(letters, samples_of(walk(start, moves)))
    :tap(spot) if letters.size == 1 => word_cost(letters, [spot.point()])
    :press(key) if letters.size == 1 and keys[key].0.contains(letters) => 0.0
    :tap(_) | :press(_) => F64.infinity()
  }
}

test "a mix of taps, presses and swipes agrees with the model" (gestures: [ModelGesture; 3]) {
  texts = "a b c ab ad bb ca cd dc abc aca bcb cad cdd dba abcd cabbd dacab".words().list()
  words = texts.map(text => Word { text, weight: F64(text.size) })
  var decoder = Decoder(four_keys(), words)
  for at, gesture in gestures {
    match gesture {
      :tap(spot) => decoder.tap(spot.point())
      :press(key) => decoder.press(key)
      :swipe(start, moves) => decoder.swipe(walk(start, moves))
    }

    actual = decoder.suggestions(99)
    unfinished = if gesture is :swipe(_, _) { F64.infinity() } else { 4.0 }
    for word in words {
      expected = (word.weight / 5.0).ln() - mixed_cost(word.text, gestures[..at + 1], unfinished)
      found = actual.filter(it => it.word == word.text)
      expect found.size == Int(expected.is_finite())

      // The decoder rounds each of at most 18 terms to a thousandth.
      expect found.all(it => (it.score - expected).abs() < 0.00901)
    }
  }
}
