// A swipe's path, redrawn in short steps so that it doesn't depend on the device's sampling rate.

import ./layout { Key, Layout, Point }
import ./letters { has_letter }

// The longest step, in keys, for a swipe of ordinary length.
pub const step_length = 0.25

// A swipe that would take more steps, and so crosses over 100 keys, gets longer ones instead.
const most_steps = 400.0

// Rounding each part of a path up to whole steps can double their number, but no more.
pub const most_samples = 1000

// The size of a layout's typical letter key. Distances along a swipe are measured in these.
pub data Scale { width: F64, height: F64 }

pub fn Scale.new(layout: Layout) -> Scale {
  keys = letter_keys(layout)
  middle = keys.size / 2
  Scale {
    width: keys.map(key => key.width).sorted_by(it => it)[middle],
    height: keys.map(key => key.height).sorted_by(it => it)[middle],
  }
}

// Leaves out the keys for digits, punctuation and symbols, unless the layout has no others.
fn letter_keys(layout: Layout) -> List<Key> {
  claim result.size > 0

  keys = layout.keys.filter(key => has_letter(key.letters))
  if keys.is_empty() { layout.keys } else { keys }
}

pub fn Scale.in_keys(self, point: Point) -> Point {
  Point { x: point.x / @width, y: point.y / @height }
}

pub fn Scale.distance(self, a: Point, b: Point) -> F64 { @in_keys(a).distance_to(@in_keys(b)) }

// Returns points along the same path, with the same ends, or none if its length overflows.
pub fn resample(path: [Point], scale: Scale) -> List<Point>? {
  require path.size > 0

  claim if result is some(points) { 1 <= points.size <= most_samples }

  var length = 0.0
  for at in 1..path.size { length += scale.distance(path[at - 1], path[at]) }
  if not length < F64.max_value() / 2.0 { return none }
  step = max(step_length, length / most_steps)

  corners = thinned(path, scale, step)
  var samples: List<Point> = [path[0]]
  for at in 1..corners.size {
    (start, end) = (corners[at - 1], corners[at])
    distance = scale.distance(start, end)
    pieces = (distance / step).ceil().to_int(0, most_samples) else too_many_samples()
    if max(pieces, 1) > most_samples - samples.size { too_many_samples() }
    for piece in 1..pieces { samples.push(start.toward(end, F64(piece) / F64(pieces))) }
    samples.push(end)
  }

  samples
}

// Leaves out each point that's less than `gap` keys from the last one that was kept, since such
// short moves are a device's jitter or its sampling rate. The path keeps both of its ends.
pub fn thinned(path: [Point], scale: Scale, gap: F64) -> List<Point> {
  require path.size > 0

  claim result.size > 0

  var points: List<Point> = [path[0]]
  for at, point in path {
    last = points[points.size - 1]
    if point == last { continue }
    if at == path.size - 1 or scale.distance(last, point) >= gap { points.push(point) }
  }

  points
}

pub fn too_many_samples() -> never { panic("a path's parts are no longer than the whole") }
