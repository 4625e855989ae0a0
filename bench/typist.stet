// An imprecise person, simulated.

import nearkeys { Key, Layout, Point }
import random { Rng }

// `spread` is a standard deviation, and `habit` is where they tend to land. Both are in keys.
pub data Typist { rng: Rng, spread: F64, habit: Point = Point { x: 0.0, y: 0.0 } }

// Each new typist has the same seed, so a trial can be repeated.
pub fn Typist.new(spread: F64 = 0.35) -> Typist { Typist { rng: random.new(3), spread } }

// The same person, if they tended to land low and to the right.
pub fn Typist.skewed(self) -> Typist { Typist { ..self, habit: Point { x: 0.35, y: 0.35 } } }

pub fn keys_for(layout: Layout, word: Str) -> List<Int> {
  word.char_list().map(letter => {
    layout.keys.find_where(key => key.letters.contains("{letter}"))
      else panic("no key has the letter")
  })
}

pub fn Typist.taps(edit self, layout: Layout, word: Str) -> List<Point> {
  keys_for(layout, word).map(number => {
    key = layout.keys[number]
    aim = Point { x: key.center.x + @habit.x * key.width, y: key.center.y + @habit.y * key.height }
    @near(aim, key)
  })
}

pub type Slip = missed | extra | swapped | wrong

// Returns the letters that are aimed at if a word has these slips, anywhere in it. An extra one
// doubles its neighbor, and a wrong one is on any other key.
pub fn Typist.slipped(edit self, layout: Layout, word: Str, slips: [Slip]) -> Text {
  if slips.is_empty() { return word }

  var letters = word.char_list()
  for slip in slips {
    at = @rng.below(letters.size - Int(slip is :swapped))
    match slip {
      :missed => _ = letters.remove(at)
      :extra => letters.insert(at, letters[at])
      :swapped => letters.swap(at, at + 1)
      :wrong => {
        others = layout.keys.filter(key => not key.letters.contains("{letters[at]}"))
        letters[at] = others[@rng.below(others.size)].letters.char_list()[0]
      }
    }
  }

  letters.map(letter => "{letter}").join("")
}

// Joins the taps with lines that bend in the middle, and then rounds off the corners.
pub fn Typist.swipe(edit self, layout: Layout, word: Str) -> List<Point> {
  var path = List<Point>()
  for point in @taps(layout, word) {
    if path.last() is some(last) { path.push(@near(last.toward(point, 0.5), layout.keys[0])) }
    path.push(point)
  }

  rounded(rounded(path))
}

fn Typist.near(edit self, point: Point, key: Key) -> Point {
  Point {
    x: point.x + @rng.normal() * @spread * key.width,
    y: point.y + @rng.normal() * @spread * key.height,
  }
}

fn rounded(path: [Point]) -> List<Point> {
  var smooth: List<Point> = [path[0]]
  for at in 1..path.size {
    for share in [0.15, 0.85] { smooth.push(path[at - 1].toward(path[at], share)) }
  }

  smooth + [path[path.size - 1]]
}
