import nearkeys { Decoder, Layout, Margin, Options, Suggestion }
import ./helpers/fixtures {
  centers, even, finished, letter_keypad, offered, press_out, readme_decoder, scores, started,
  tap_out, weighted,
}

// A decoder for those three words, on which these letters have been tapped.
fn cat_car_cap(letters: Str, margin: Margin?) -> Decoder {
  var decoder = readme_decoder(even("cat car cap"), Options { margin })
  tap_out(edit decoder, letters)
  decoder
}

fn corrected(words: Str, letters: Str, margin: Margin) -> List<Suggestion> {
  var decoder = readme_decoder(even(words), Options { max_slips: 1, margin })
  press_out(edit decoder, letters)
  decoder.suggestions(10)
}

test "there's no margin unless one is asked for" {
  expect Options {}.margin is none
  expect scores(cat_car_cap("cat", none)) == [("cat", 0.0), ("car", -3.125), ("cap", -10.0)]
}

test "a word that's exactly at the margin stays, once that's rounded to a thousandth" {
  expect scores(cat_car_cap("cat", 10.0)) == [("cat", 0.0), ("car", -3.125), ("cap", -10.0)]
  expect offered(cat_car_cap("cat", each(3.125, 3.1246, 3.1245, 9.9994)), 10) == ["cat", "car"]
  expect offered(cat_car_cap("cat", each(3.124, 3.1244)), 10) == ["cat"]
}

test "a halfway margin is rounded down if its float is just under the half" {
  words = weighted([("a", 1.0), ("b", 0.606)])
  lists = [0.5005, 0.5006].map(margin => {
    var decoder = Decoder(Layout.of_rows(["ab"], 20.0, 30.0), words, Options { margin })
    decoder.press(0)
    scores(decoder)
  })

  expect lists[0] == [("a", 0.0)]
  expect lists[1] == [("a", 0.0), ("b", -0.501)]
}

test "the margin is measured from the best word, and leaves the literal reading alone" {
  narrow = cat_car_cap("cay", each(0.0, 5.0))
  expect scores(narrow) == [("cat", -3.125)] and narrow.literal() == "cay"

  wide = cat_car_cap("cay", 7.0)
  expect scores(wide) == [("cat", -3.125), ("cap", -10.0), ("car", -10.0)]
  expect wide.literal() == "cay"
}

test "a margin of 0 keeps the words that tie for best, counting their weights" {
  words = weighted([("good", 2.0), ("home", 2.0), ("gone", 1.0)])
  lists = [0.0, 0.693].map(margin => {
    var decoder = Decoder(letter_keypad(), words, Options { margin })
    press_out(edit decoder, "gmmd")
    scores(decoder)
  })

  expect lists[0] == [("good", 0.0), ("home", 0.0)]
  expect lists[1] == [("good", 0.0), ("home", 0.0), ("gone", -0.693)]
}

test "a word that was left out can come back, and go again on an undo" {
  var decoder = readme_decoder(even("cat care"), Options { margin: 5.0 })
  tap_out(edit decoder, "cat")
  expect offered(decoder, 10) == ["cat"]
  tap_out(edit decoder, "e")
  expect scores(decoder) == [("care", -3.125)]
  decoder.undo()
  expect offered(decoder, 10) == ["cat"]
}

test "a margin applies to a swipe" {
  lists = [5.0, 3.0].map(margin => {
    var decoder = readme_decoder(even("cat car cap"), Options { margin })
    decoder.swipe(centers(decoder.layout, "cat"))
    scores(decoder)
  })

  expect lists[0] == [("cat", 0.0), ("car", -3.759)]
  expect lists[1] == [("cat", 0.0)]
}

test "a margin applies to corrections" {
  form = finished("form", 0.0, 0)
  from = finished("from", -7.0, 1)
  expect corrected("form from", "form", 5.0) == [form]
  expect corrected("form from", "form", 7.0) == [form, from]
}

test "a margin is measured from a correction, and applies to started words" {
  house = finished("house", -7.0, 1)
  houses = started("houses", -11.0, 1)
  expect corrected("house houses", "huse", 3.0) == [house]
  expect corrected("house houses", "huse", 4.0) == [house, houses]
}

fn mistyped_house(options: Options) -> Decoder {
  var decoder = readme_decoder(weighted([("house", 1.0), ("horse", 1.0), ("hose", 0.001)]), options)
  tap_out(edit decoder, "hosue")
  decoder
}

test "a correction doesn't push out a word that the margin allows with no corrections" {
  expect scores(mistyped_house(Options { margin: 5.0 })) == [("horse", -20.0), ("house", -20.0)]
  expect scores(mistyped_house(Options { max_slips: 1 }))
    == [("house", -7.0), ("hose", -13.908), ("horse", -17.0)]

  both = mistyped_house(Options { max_slips: 1, margin: 5.0 })
  expect scores(both) == [("house", -7.0), ("horse", -17.0)]

  // It doesn't take the place of one that was left out, since a margin only takes words away.
  expect offered(both, 2) == ["house"]
}

test "a word that was left out teaches as it does with no margin" {
  var narrow = cat_car_cap("cat", 1.0), marginless = cat_car_cap("cat", none)
  expect offered(narrow, 10) == ["cat"]
  expect narrow.confirm("car") == 3 and marginless.confirm("car") == 3
  expect narrow.offsets == marginless.offsets and narrow.offsets != cat_car_cap("", none).offsets
}

test "the best word stays however low it scores, unless there's none or none is asked for" {
  expect scores(cat_car_cap("mmy", 0.0)) == [("cat", -23.125)]
  expect offered(cat_car_cap(each("", "cats"), 0.0), 10) == []
  expect offered(cat_car_cap("cat", 0.0), 0) == []
}

test "a margin is any finite number from 0 up" {
  expect Margin.of(each(-5e-324, -1.0, F64.infinity(), -F64.infinity(), 0.0 / 0.0)) is none
  expect offered(cat_car_cap("cat", each(-0.0, 5e-324)), 10) == ["cat"]

  // From about 9.2e15, the thousandths don't fit in an Int.
  huge = each(9.2e15, 9_223_372_036_854_776.0, 1e16, 1e300, F64.max_value())
  expect scores(cat_car_cap("cay", huge)) == scores(cat_car_cap("cay", none))
}
