// Which keys type the dotted and the dotless i.

import nearkeys { Decoder, Layout, Suggestion, Word }
import /bench/trials { qwerty_rows }
import ./helpers/fixtures { even, offered, press_out, qwerty, tap_out }
import ./helpers/marking_checks { Attempt, expect_alike, expect_typed_by }

const small: List<Str> = ["q w e r t y u ı o p ğ ü", "a s d f g h j k l ş i", "z x c v b n m ö ç"]

const capitals: List<Str> = [
  "Q W E R T Y U I O P Ğ Ü",
  "A S D F G H J K L Ş İ",
  "Z X C V B N M Ö Ç",
]

fn turkish_words_on(rows: [Str]) -> Decoder {
  Decoder(Layout.of_rows(rows, 20.0, 30.0), even("bir kir kır Irak İzmir millî"))
}

test "Turkish capitals offer just their own word, and read as they're marked" {
  (typed, word) = each(
    ("BİR", "bir"),
    ("KİR", "kir"),
    ("KIR", "kır"),
    ("IRAK", "Irak"),
    ("İZMİR", "İzmir"),
    ("MİLLİ", "millî"),
  )
  var decoder = turkish_words_on(capitals)
  press_out(edit decoder, typed)
  expect decoder.suggestions(9) == [Suggestion { word, score: 0.0, is_completion: false }]
  expect decoder.literal() == typed
}

test "a tap on İ is scored and learned from as i" {
  var decoder = turkish_words_on(capitals)
  tap_out(edit decoder, "BİR", right: 2.0)
  expect offered(decoder, 3) == ["bir", "kir", "kır"]
  expect decoder.suggestions(3).map(it => it.score) == [-0.093, -10.062, -20.031]
  expect decoder.confirm("bir") == 3
}

test "small Turkish letters type their own capitals" {
  (typed, expected) = each(("ırak", "Irak"), ("izmir", "İzmir"), ("irak", ""))
  var decoder = turkish_words_on(small)
  press_out(edit decoder, typed)
  expect offered(decoder, 9).join(" ") == expected
}

test "an English i types all four letters" {
  (typed, expected) = each(("kir", "kir kır"), ("irak", "Irak"), ("izmir", "İzmir"))
  upper = qwerty_rows.map(row => row.upper_ascii())
  (rows, keys) = each((qwerty_rows, "{typed}"), (upper.map(row => row[..]), typed.upper_ascii()))
  var decoder = turkish_words_on(rows)
  press_out(edit decoder, keys)
  expect offered(decoder, 9).join(" ") == expected
}

// What's pressed for a piece of a word, on Turkish layouts and on two that only look like them.
table Piece   | text: Str  | on_small: Str | on_capitals: Str | on_dotted: Str | on_dotless: Str {
  b           | "b"        | "b"           | "B"              | "b"            | "b"
  dotted      | "i"        | "i"           | "İ"              | "i"            | "I"
  dotless     | "ı"        | "ı"           | "I"              | "i"            | "ı"
  big_dotted  | "İ"        | "i"           | "İ"              | "İ"            | "I"
  big_dotless | "I"        | "ı"           | "I"              | "i"            | "I"
  loose_dot   | "I\u{307}" | "i"           | "İ"              | "İ"            | "I"
  hat         | "î"        | "i"           | "İ"              | "i"            | "I"
  big_hat     | "Î"        | "i"           | "İ"              | "i"            | "I"
  loose_hat   | "I\u{302}" | "i"           | "İ"              | "i"            | "I"
}

data Pieces { first: Piece, rest: [Piece?; 3] }

fn Pieces.written(self, form: fn(Piece) -> Text) -> Text {
  form(@first) + @rest.filter_map(it => it).map(form).join("")
}

test "any word is typed by Turkish pairs on a Turkish layout, and on no other" (
  words: List<Pieces>,
) {
  for row in ["b ı i", "bB ıI iİ", "B I İ", "b i İ", "b ı I"] {
    keys_for = Map.of(words, word => {
      keys = word.written(it => match row {
        "B I İ" => it.on_capitals
        "b i İ" => it.on_dotted
        "b ı I" => it.on_dotless
        else => it.on_small
      })

      (word.written(it => it.text), keys)
    })

    expect_typed_by(Layout.of_rows([row], 20.0, 30.0), keys_for)
  }
}

const twins: List<(Str, Str)> = [
  ("ı i b ş ğ ç", "I İ B Ş Ğ Ç"),
  ("ı i b ş ğ ç", "I I\u{307} B Ş Ğ Ç"),
  ("abcç def gğhıi jkl mnoö ı", "ABCÇ DEF GĞHIİ JKL MNOÖ I"),
  ("ı i b î \u{302} \u{307}", "I İ B Î \u{302} \u{307}"),
  ("ı i b ' g\u{303} ç", "I İ B ’ G\u{303} Ç"),
  ("ı i b g\u{303} î \u{323}", "I I\u{307} B G\u{303} I\u{302} \u{323}"),
]

test "a Turkish keyboard offers and learns the same in capitals as in small letters" (
  words: List<Pieces>,
  attempts: List<Attempt>,
) {
  set_time_limit(120s)
  texts = words.map(word => word.written(it => it.text))
  for (lower, upper) in twins {
    layouts = [lower, upper].map(row => Layout.of_rows([row], 20.0, 30.0))
    expect_alike(layouts[0], layouts[1], texts, attempts)
  }
}

test "a Turkish keyboard accepts every character that an English one does" {
  chars = List.filled_by(0x10000, code => u32(code)).filter_map(code => Char.of(code))
  words = nearkeys.typable_words(qwerty(), chars.map(char => Word { text: "{char}", weight: 1.0 }))
  turkish = Layout.of_rows(each(small, capitals), 20.0, 30.0)
  expect words.size > 52 and nearkeys.typable_words(turkish, words) == words
}
