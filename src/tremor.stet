// Takes the trembling out of a swipe, before it's scored.
//
// Trembling is a stretch of the path that keeps turning without getting anywhere. It's replaced by
// the middle of its points, as if the finger had held still there.

import vectors { vec2 }
import ./alphabet { Alphabet }
import ./layout { Key, Layout, Point }
import ./letters { has_letter }
import ./prefix_tree { PrefixTree }
import ./stroke { Scale }

// The most degrees that a steady swipe turns through in one place. An unsure aim can put two sharp
// corners there, but seldom three.
const most_turning = 500.0

// A stretch is in one place if it's inside one key. It's also there if it's no wider or higher than
// this, in keys, wherever their edges fall. That's too little to go between two neighbors' centers.
const reach = 0.7

// Returns the keys that a finger may tremble all over. A key for a digit or punctuation is only
// among them if a word uses it, since it mustn't change a swipe otherwise.
pub fn resting_keys(layout: Layout, alphabet: Alphabet, tree: PrefixTree) -> List<Key> {
  proved require tree.fits(alphabet.keys.size)

  var used = Set<Int>()
  for letter in tree.letters() { used.extend(alphabet.keys[letter]) }

  var keys = List<Key>()
  for number, key in layout.keys {
    if has_letter(key.letters) or used.has(number) { keys.push(key) }
  }

  keys
}

// Returns the path with a single point for each stretch of trembling.
pub fn steadied(path: [Point], keys: [Key], scale: Scale) -> List<Point> {
  require path.size > 0

  claim result.size > 0

  // A device's own jitter mustn't be seen as turning. Unlike in `resample`, the gap doesn't grow
  // past 100 keys, or a long tremor would be thinned until its turns didn't show.
  points = stroke.thinned(path, scale, gap: stroke.step_length)
  turns = turns_along(points.map(point => scale.in_keys(point)))
  var steady = List<Point>(), start = 0
  while start < points.size {
    end = start + count_in_one_place(points[start..], keys, scale)
    if turns[start..end].sum() > most_turning {
      steady.push(mean(points[start..end]))
      start = end
    } else {
      steady.push(points[start])
      start += 1
    }
  }

  steady
}

// Returns how many degrees the path turns at each point, to either side.
fn turns_along(path: [Point]) -> List<F64> {
  claim result.size == path.size

  var turns = List.filled(path.size, 0.0)
  for at in 1..path.size - 1 {
    (a, b, c) = (path[at - 1], path[at], path[at + 1])
    (before, after) = (vec2(b.x - a.x, b.y - a.y), vec2(c.x - b.x, c.y - b.y))
    turns[at] = before.cross(after).atan2(before.dot(after)).abs().to_degrees()
  }

  turns
}

// Returns how many of the first points are in one place.
fn count_in_one_place(points: [Point], keys: [Key], scale: Scale) -> Int {
  require points.size > 0

  claim 1 <= result <= points.size

  var low = points[0], high = points[0]
  for at in 1..points.size {
    point = points[at]
    low = Point { x: min(low.x, point.x), y: min(low.y, point.y) }
    high = Point { x: max(high.x, point.x), y: max(high.y, point.y) }
    size = scale.in_keys(Point { x: high.x - low.x, y: high.y - low.y })
    if size.x <= reach and size.y <= reach { continue }
    if not keys.any(key => key.contains(low) and key.contains(high)) { return at }
  }

  points.size
}

fn mean(points: [Point]) -> Point {
  // Each is divided first, since their plain sum could overflow.
  count = F64(points.size)
  Point { x: points.sum(it => it.x / count), y: points.sum(it => it.y / count) }
}
