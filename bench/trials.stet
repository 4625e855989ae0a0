// Measures how often a decoder finds the word that was meant, for the benchmark and for
// test/large_vocabulary.stet.

import nearkeys { Decoder, Layout, Point, Word }
import random
import ./typist { Slip, Typist, keys_for }

// The tests' keyboards have these rows too.
pub const qwerty_rows: List<Str> = ["q w e r t y u i o p", "a s d f g h j k l", "z x c v b n m"]
pub const keypad_rows: List<Str> = ["abc def", "ghi jkl mno", "pqrs tuv wxyz"]

pub fn qwerty(key_width: F64 = 32.0, key_height: F64 = 48.0) -> Layout {
  Layout.of_rows(qwerty_rows, key_width, key_height)
}

pub fn keypad() -> Layout { Layout.of_rows(keypad_rows, 1.0, 1.0) }

// Makes up words of alternating consonants and vowels, whose weights follow Zipf's law.
pub fn invented_words(count: Size) -> List<Word> {
  groups = ["tnshrdlcmwfgypbvkttnnssrr", "aeioueea"]
  var rng = random.new(1), texts = Set<Text>()
  while texts.size < count {
    var text = ""
    first = rng.below(2)
    for at in first..first + rng.between(2, 10) {
      letters = groups[at % 2]
      text.push_char(Char(letters[rng.below(letters.size)]))
    }

    texts.add(text)
  }

  ranked = texts.keys()
  List.filled_by(count, rank => Word { text: ranked[rank], weight: 1.0 / F64(rank + 1) })
}

// The words of four letters or more, which are long enough to allow two slips.
pub fn long_words(words: [Word]) -> List<Word> { words.filter(word => word.text.size >= 4) }

// Draws words as often as their weights say.
pub fn prose(words: [Word], count: Size) -> List<Text> {
  weights = words.map(word => word.weight)
  var rng = random.new(2)
  List.filled_by(
    count,
    _ => copy words[rng.weighted(weights) else panic("there are no words")].text,
  )
}

// `runners_up` counts the second and third suggestions.
pub data Tally { first: Int = 0, in_top_three: Int = 0, literal: Int = 0, runners_up: Int = 0 }

// Enters each word, looks for it, and then confirms it if `learns` is true.
pub fn run<E>(
  take decoder: Decoder,
  texts: [Text],
  learns: Bool,
  enter: fn(edit Decoder, Str) fails E,
) -> Tally fails E {
  var tally = Tally {}
  for text in texts {
    enter(edit decoder, text)
    offered = decoder.suggestions(3)
    place = offered.find_where(suggestion => suggestion.word == text)
    tally.runners_up += max(offered.size - 1, 0)
    tally.first += Int(place == 0)
    tally.in_top_three += Int(place is not none)
    tally.literal += Int(decoder.literal() == text)
    if learns { decoder.confirm(text) } else { decoder.clear() }
  }

  tally
}

// Taps each word, with these slips in it.
pub fn run_taps(
  fresh: Decoder,
  texts: [Text],
  edit person: Typist,
  slips: [Slip] = [],
  learns: Bool = false,
) -> Tally {
  run(copy fresh, texts, learns, (edit decoder, text) => {
    aimed = person.slipped(fresh.layout, text, slips)
    for point in person.taps(fresh.layout, aimed) { decoder.tap(point) }
  })
}

// Presses each word's keys, with these slips among them.
pub fn run_presses(
  fresh: Decoder,
  texts: [Text],
  edit person: Typist,
  slips: [Slip] = [],
) -> Tally {
  run(copy fresh, texts, learns: false, (edit decoder, text) => {
    aimed = person.slipped(fresh.layout, text, slips)
    for key in keys_for(fresh.layout, aimed) { decoder.press(key) }
  })
}

pub fn run_swipes(fresh: Decoder, texts: [Text], edit person: Typist) -> Tally {
  run(copy fresh, texts, learns: false, (edit decoder, text) => {
    decoder.swipe(person.swipe(fresh.layout, text))
  })
}
