// Which keys type the dotted and the dotless i.

import nearkeys { Decoder, Layout, Suggestion }
import ./fixtures { even, offered, press_out, tap_out }

const small: List<Str> = ["q w e r t y u ı o p ğ ü", "a s d f g h j k l ş i", "z x c v b n m ö ç"]

const capitals: List<Str> = [
  "Q W E R T Y U I O P Ğ Ü",
  "A S D F G H J K L Ş İ",
  "Z X C V B N M Ö Ç",
]

fn decoder_for(rows: [Str]) -> Decoder {
  Decoder(Layout.of_rows(rows, 20.0, 30.0), even("bir kir kır Irak İzmir millî"))
}

test "Turkish capitals offer just their own word, and read as they're marked" {
  (typed, word) = each(
    ("BİR", "bir"),
    ("KİR", "kir"),
    ("KIR", "kır"),
    ("IRAK", "Irak"),
    ("İZMİR", "İzmir"),
    ("MİLLİ", "millî"),
  )
  var decoder = decoder_for(capitals)
  press_out(edit decoder, typed)
  expect decoder.suggestions(9) == [Suggestion { word, score: 0.0, is_completion: false }]
  expect decoder.literal() == typed
}

test "a tap on İ is scored and learned from as i" {
  var decoder = decoder_for(capitals)
  tap_out(edit decoder, "BİR", right: 2.0)
  expect offered(decoder, 3) == ["bir", "kir", "kır"]
  expect decoder.suggestions(3).map(it => it.score) == [-0.093, -10.062, -20.031]
  expect decoder.confirm("bir") == 3
}

test "small Turkish letters type their own capitals" {
  (typed, expected) = each(("ırak", "Irak"), ("izmir", "İzmir"), ("irak", ""))
  var decoder = decoder_for(small)
  press_out(edit decoder, typed)
  expect offered(decoder, 9).join(" ") == expected
}

test "an English i types all four letters" {
  (typed, expected) = each(("kir", "kir kır"), ("irak", "Irak"), ("izmir", "İzmir"))
  (rows, keys) = each(
    (["q w e r t y u i o p", "a s d f g h j k l", "z x c v b n m"], "{typed}"),
    (["Q W E R T Y U I O P", "A S D F G H J K L", "Z X C V B N M"], typed.upper_ascii()),
  )
  var decoder = decoder_for(rows)
  press_out(edit decoder, keys)
  expect offered(decoder, 9).join(" ") == expected
}
