// Learns where on each key a person tends to land.

import json { Json }
import ./layout { Key, Point }

// The furthest that a center moves along each axis. It's under half of the square root of a half,
// so that even a key that's drawn round keeps its center.
const max_offset = 0.35

// How much of a miss is learned at once. A habit takes a few dozen taps, and an old one fades.
const learning_rate = 0.06

// Most of a habit comes from how the device is held, so every other key moves by this share too.
const shared_part = 0.25

// A touch that's more than a key from where it was expected is a stray, and not a habit.
const max_miss = 1.0

// How far a key's center has moved, as shares of its width and height, so it survives a resize.
pub data Offset { x: F64 = 0.0, y: F64 = 0.0 }
  where -max_offset <= x <= max_offset and -max_offset <= y <= max_offset

pub Offset is Json

fn Offset.moved(self, across: F64, down: F64) -> Offset {
  proved require not across.is_nan(), not down.is_nan()

  Offset {
    x: (@x + across).clamp(-max_offset, max_offset),
    y: (@y + down).clamp(-max_offset, max_offset),
  }
}

// Returns the key, centered on where the person tends to land.
pub fn Offset.apply(self, key: Key) -> Key {
  require key.has_area()

  claim key.contains(result.center)

  Key {
    ..key,
    center: key.nearest_to(Point {
      x: key.center.x + @x * key.width,
      y: key.center.y + @y * key.height,
    }),
  }
}

// Learns that a touch at `point` was meant for key number `meant`. Returns false if it was a stray.
pub fn learn(edit offsets: [Offset], keys: [Key], meant: Int, point: Point) -> Bool {
  proved require 0 <= meant < keys.size, offsets.size == keys.size, keys[meant].has_area()
  proved require point.is_finite()

  // A stray is a touch that's over one key from its target's learned center, and it moves nothing.
  spec miss = (old offsets)[meant].apply(keys[meant]).miss(point)

  claim result == not (miss.0.hypot(miss.1) > 1.0)
  claim result or identical(offsets, old offsets)

  before = offsets[meant]
  (across, down) = before.apply(keys[meant]).miss(point)
  if across.hypot(down) > max_miss { return false }
  after = before.moved(across * learning_rate, down * learning_rate)

  // The others follow what this key really moved, so one that's at its limit doesn't drag them on.
  others = offsets[..meant] + offsets[meant + 1..]
  x = shared_step(after.x - before.x, others.map(it => it.x))
  y = shared_step(after.y - before.y, others.map(it => it.y))
  for edit offset in offsets { offset = offset.moved(x, y) }

  offsets[meant] = after
  true
}

// How far the other keys follow a step along one axis: by the shared part of what's left of it once
// their overshoot past the limit is taken off. A key at its limit follows steps one way and not the
// other, so without that, scattered taps would push the rarely used keys ever further.
fn shared_step(step: F64, others: [F64]) -> F64 {
  proved require step.is_finite()

  claim not result.is_nan()

  // Each key that runs out of room shortens the step, starting with the one that has least.
  rooms = others.map(offset => max_offset - offset * step.sign()).sorted_by(room => room)
  var total = step.abs(), parts = 1.0 / shared_part
  var size = total / parts
  for room in rooms {
    total += room
    parts += 1.0
    if total / parts < size { size = total / parts }
  }

  if step < 0.0 { -size } else { size }
}
