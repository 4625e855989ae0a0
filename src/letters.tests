fn pairing_of(row: Str) -> Pairing { Pairing(row.words().list()) }

// Returns what ', ’ and ʼ are spelled as, on a layout that has these keys.
fn apostrophes_on(row: Str) -> Text { pairing_of(row).for_spelling("' ’ ʼ") }

test apostrophes_on {
  "a"     => "' ’ ʼ"
  "'"     => "' ' '"
  "’"     => "' ' '"
  "ʼ"     => "' ' '"
  "' ʼ"   => "' ' ʼ"
  "’ ʼ"   => "' ' ʼ"
  "' ’"   => "' ’ ʼ"
  "' ’ ʼ" => "' ’ ʼ"
}

test "spelling ignores case and composes accents, and comparing does neither" {
  text = each("B\u{e9}", "Be\u{301}")
  expect pairing_of("b e").for_spelling(text) == "b\u{e9}"
  expect pairing_of("b e").for_comparing(text) == "Be\u{301}"
}

test "a Turkish ı and a key for an accent are compared alike in either case" {
  pairing = pairing_of(each("i ı \u{302}", "İ I \u{302}"))
  expect pairing.for_comparing("I\u{302}") == pairing.for_comparing("ı\u{302}")
  expect pairing.for_spelling("I\u{302}") != pairing.for_spelling("ı\u{302}")
}
