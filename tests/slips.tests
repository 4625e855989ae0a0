import nearkeys { Decoder, Key, Layout, Offset, Options, Point, Slips, Suggestion, Word }
import ./helpers/fixtures {
  centers, even, finished, letter_keypad, press_out, readme_decoder, started, tap_out, weighted,
}

fn correcting(words: [Word]) -> Decoder { readme_decoder(words, Options { max_slips: 1 }) }

fn tapped(take decoder: Decoder, letters: Str) -> List<Suggestion> {
  tap_out(edit decoder, letters)
  decoder.suggestions(9)
}

fn pressed(take decoder: Decoder, letters: Str) -> List<Suggestion> {
  press_out(edit decoder, letters)
  decoder.suggestions(9)
}

test "a missed, an extra or a swapped input is corrected, but not in the literal reading" {
  typed = each("huse", "ouse", "hoouse", "houser", "xhouse", "hosue", "ohuse", "houes")
  var decoder = correcting(even("house"))
  if each(true, false) { tap_out(edit decoder, typed) } else { press_out(edit decoder, typed) }
  expect decoder.suggestions(9) == [finished("house", -7.0, 1)]
  expect decoder.literal() == typed
}

test "nothing is corrected unless that's asked for" {
  decoder = readme_decoder(even("house"), each(Options {}, Options { max_slips: 0 }))
  expect tapped(decoder, "hoouse") == []
  expect tapped(decoder, "hosue") == [finished("house", -20.0, 0)]
}

test "only 0, 1 or 2 slips can be asked for" {
  expect [-1, 0, 1, 2, 3].filter(count => Slips.of(count) is not none) == [0, 1, 2]
}

test "a started word may have a slip, and a last letter is missed if words aren't completed" {
  expect pressed(correcting(even("house")), "hous") == [started("house", -4.0, 0)]
  expect pressed(correcting(even("house")), "hus") == [started("house", -11.0, 1)]

  whole = readme_decoder(even("house"), Options { max_slips: 1, completes_words: false })
  expect pressed(whole, "hous") == [finished("house", -7.0, 1)]
}

test "it takes two inputs to allow each slip" {
  decoder = readme_decoder(even("house"), Options { max_slips: 2 })
  expect pressed(decoder, "o") == []
  expect pressed(decoder, "ou") == [started("house", -11.0, 1)]
  expect pressed(decoder, "hxx") == []
  expect pressed(decoder, "hxxs") == [started("house", -18.0, 2)]
}

test "two slips are only corrected if two are allowed" {
  two = readme_decoder(even("house"), Options { max_slips: 2 })
  expect tapped(two, "hoousse") == [finished("house", -14.0, 2)]
  expect tapped(correcting(even("house")), "hoousse") == []
}

test "a correction comes first if its word is heavy enough" {
  expect tapped(correcting(weighted([("form", 1.0), ("from", 1000.0)])), "form")
    == [finished("form", -6.908, 0), finished("from", -7.0, 1)]
  expect tapped(correcting(weighted([("form", 1.0), ("from", 2000.0)])), "form")
    == [finished("from", -7.0, 1), finished("form", -7.601, 0)]
}

test "a press of the wrong key is a slip" {
  var decoder = Decoder(letter_keypad(), even("good home hello"), Options { max_slips: 1 })
  press_out(edit decoder, "gmpd")
  expect decoder.suggestions(9) == [finished("good", -7.0, 1), finished("home", -7.0, 1)]
  expect decoder.literal() == "gmpd"
}

test "a tap on the wrong key is scored by its distance, and isn't a slip" {
  expect tapped(correcting(even("house")), "hoqse") == [finished("house", -10.0, 0)]
}

test "an apostrophe is only missed if it has a key" {
  expect pressed(correcting(even("don't")), "dont") == [finished("don't", 0.0, 0)]

  keyed = Decoder(Layout.of_rows(["d o n ' t"], 1.0, 1.0), even("don't"), Options { max_slips: 1 })
  expect pressed(keyed, "dont") == [finished("don't", -7.0, 1)]
}

test "a swipe ends the corrections, and undoing it brings them back" {
  var decoder = correcting(even("house"))
  press_out(edit decoder, "hoou")
  expect decoder.suggestions(9) == [started("house", -11.0, 1)]

  decoder.swipe(centers(decoder.layout, "se"))
  expect decoder.suggestions(9) == []
  decoder.undo()
  expect decoder.suggestions(9) == [started("house", -11.0, 1)]
}

test "corrections don't crowd out what was really typed" {
  words = weighted([("from", 1_000_000.0), ("form", 1.0)])
  decoder = readme_decoder(words, Options { beam_width: 1, max_slips: each(0, 1, 2) })
  expect pressed(decoder, "form").has(finished("form", -13.816, 0))
}

// Taps a little to the right of each key, and returns how many touches the word then learns from.
fn lesson(take decoder: Decoder, typed: Str, word: Str) -> Int {
  tap_out(edit decoder, typed, right: 2.0)
  learned = decoder.confirm(word)
  expect decoder.offsets.all(offset => offset == Offset {}) == (learned == 0)
  expect decoder.literal() == "" and decoder.suggestions(9) == []
  learned
}

test "a corrected word teaches nothing, but its literal reading and a word with no slip do" {
  var decoder = correcting(even("water"))
  expect lesson(decoder, "watr", "water") == 0
  expect lesson(decoder, "watr", "watr") == 4
  expect lesson(decoder, "wate", "water") == 4

  tap_out(edit decoder, "watr", right: 2.0)
  expect decoder.suggestions(9) == [finished("water", -7.124, 1)]
}

test "the same taps are a started word, and teach, if nothing is corrected" {
  var decoder = readme_decoder(even("water"))
  expect lesson(decoder, "watr", "water") == 3

  tap_out(edit decoder, "watr", right: 2.0)
  expect decoder.suggestions(9) == [started("water", -7.874, 0)]
}

test "a word with a slip teaches nothing even if it isn't in the list, or the beam dropped it" {
  words = even(each("wat watt", "wat watt water"))
  decoder = readme_decoder(words, Options { beam_width: 1, completes_words: false, max_slips: 1 })
  expect tapped(decoder, "watr").all(it => it.word != "water")
  expect lesson(decoder, "watr", "water") == 0
}

test "a word whose best reading has no slip teaches, even if the beam only kept one that has" {
  // "water" is best read as started, with a near miss of e, but "watr" takes the one place for
  // that.
  words = weighted([("water", 1.0), ("watr", 1.0)])
  var decoder = readme_decoder(words, Options { beam_width: 1, max_slips: 1 })
  tap_out(edit decoder, "watr", right: -2.0)
  expect decoder.suggestions(9).any(it => it.word == "water" and it.slips == 1)
  expect decoder.confirm("water") == 4
}

test "the literal reading teaches even if its best reading has a slip" {
  wide = Key { letters: "a", center: Point { x: -50.0, y: 0.0 }, width: 100.0, height: 1.0 }
  narrow = Key { letters: "b", center: Point { x: 0.5, y: 0.0 }, width: 1.0, height: 1.0 }
  var decoder = Decoder(Layout([wide, narrow]), even("ba"), Options { max_slips: 1 })
  for x in [4.0, -0.01] { decoder.tap(Point { x, y: 0.0 }) }
  expect decoder.literal() == "ba" and decoder.suggestions(1)[0].slips == 1

  (word, learned) = each(("ba", 1), ("BA", 0))
  expect decoder.confirm(word) == learned
}

test "a word's reading isn't changed by offsets that are restored after its taps" {
  var decoder = correcting(even("water"))
  tap_out(edit decoder, "watr", right: 2.0)

  // Scored afresh, the last tap would be a near miss of e.
  decoder.restore_offsets([Offset { x: 0.35 }; 26])
  expect decoder.confirm("water") == 0
}
