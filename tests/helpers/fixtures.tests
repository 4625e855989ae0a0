// Keyboards and helpers that the tests share.

import nearkeys { Decoder, Layout, Options, Point, Slips, Suggestion, Word }
import /bench/trials { keypad_rows, qwerty_rows }

pub fn qwerty() -> Layout { Layout.of_rows(qwerty_rows, 10.0, 20.0) }

// The keyboard of the README's example, whose keys are larger.
pub fn readme_keyboard() -> Layout { Layout.of_rows(qwerty_rows, 20.0, 30.0) }

pub fn readme_decoder(words: [Word], options: Options = Options {}) -> Decoder {
  Decoder(readme_keyboard(), words, options)
}

// A phone's eight keys that have letters.
pub fn letter_keypad() -> Layout { Layout.of_rows(keypad_rows, 20.0, 30.0) }

// All nine of a phone's keys.
pub fn keypad() -> Layout {
  Layout.of_rows([".,? abc def", "ghi jkl mno", "pqrs tuv wxyz"], 30.0, 20.0)
}

pub fn weighted(pairs: [(Str, F64)]) -> List<Word> {
  pairs.map(((text, weight)) => Word { text, weight })
}

// Words of equal weight, separated by spaces.
pub fn even(words: Str) -> List<Word> { words.words().map(text => Word { text, weight: 1.0 }) }

pub fn key_of(layout: Layout, letter: Char) -> Int {
  layout.keys.find_where(key => key.letters.contains("{letter}")) else panic("no such letter")
}

pub fn centers(layout: Layout, letters: Str) -> List<Point> {
  letters.char_list().map(letter => layout.keys[key_of(layout, letter)].center)
}

// Taps each letter's key, at this distance from its center.
pub fn tap_out(edit decoder: Decoder, letters: Str, right: F64 = 0.0, down: F64 = 0.0) {
  for center in centers(decoder.layout, letters) {
    decoder.tap(Point { x: center.x + right, y: center.y + down })
  }
}

pub fn press_out(edit decoder: Decoder, letters: Str) {
  for letter in letters.chars { decoder.press(key_of(decoder.layout, letter)) }
}

pub fn offered(decoder: Decoder, count: Size) -> List<Text> {
  decoder.suggestions(count).map(suggestion => suggestion.word)
}

pub fn scores(decoder: Decoder) -> List<(Text, F64)> {
  decoder.suggestions(10).map(it => (it.word, it.score))
}

pub fn finished(word: Str, score: F64, slips: Slips) -> Suggestion {
  Suggestion { word, score, is_completion: false, slips }
}

pub fn started(word: Str, score: F64, slips: Slips) -> Suggestion {
  Suggestion { word, score, is_completion: true, slips }
}
