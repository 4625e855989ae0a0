// Words and input for generated tests. There are only four letters and four keys, so that words
// often share a prefix or tie.

import nearkeys { Decoder, Layout, Options, Point, Word }

// Keys of 1 by 1, in two rows. a and b share a key, and b is on two.
pub fn four_keys() -> Layout { Layout.of_rows(["ab c", "d b"], 1.0, 1.0) }

pub type Narrow = Int where 1 <= it <= 4  // A beam's width.
pub type WholeMargin = Int where 0 <= it <= 12

pub type Letter = a | b | c | d

// One letter, and up to n more.
pub data Letters<n> { first: Letter, rest: [Letter?; n] }

pub fn Letters.text(self) -> Text {
  @first.name + @rest.filter_map(letter => letter?.name).join("")
}

pub data DrawnWord<n> { letters: Letters<n>, weight: u8 }

// A higher `power` spreads the weights further apart.
pub fn DrawnWord.word(self, power: i32 = 1) -> Word {
  Word { text: @letters.text(), weight: F64(@weight).powi(power) + 1.0 }
}

// Its weights are far enough apart for a heavy word to make up for a slip.
pub fn uneven_decoder(drawn: [DrawnWord<7>], options: Options) -> Decoder {
  Decoder(four_keys(), drawn.map(it => it.word(power: 3)), options)
}

pub type KeyNumber = Int where 0 <= it <= 3
pub type Quarters = Int where 0 <= it <= 8

// A place on the four keys.
pub data Spot { x: Quarters, y: Quarters }

pub fn Spot.point(self) -> Point { Point { x: F64(@x) / 4.0, y: F64(@y) / 4.0 } }

pub type Letterwise = tap(Spot) | press(KeyNumber)

// A tap, a press or a swipe through n points.
pub type Gesture<n> = one(Letterwise) | swipe([Spot; n])

pub fn make<n>(edit decoder: Decoder, gesture: Gesture<n>) {
  match gesture {
    :one(:tap(spot)) => decoder.tap(spot.point())
    :one(:press(key)) => decoder.press(key)
    :swipe(spots) => decoder.swipe(spots.map(spot => spot.point()))
  }
}

// Most words begin with taps and presses, since a swipe would end their corrections.
pub fn joined(opening: [Letterwise?], rest: [Gesture<2>?]) -> List<Gesture<2>> {
  opening.filter_map(it => it.map(input => Gesture<2>.one(input))) + rest.filter_map(it => it)
}
