// A letter may be written as one character, or as a letter and marks.

import nearkeys { Decoder, Layout, Options, Point }

test "what I tapped teaches as much on Turkish capitals whose İ is taken apart" {
  options = Options { max_slips: each(0, 1) }
  learned = ["I\u{307} I G\u{303} A", "i ı g\u{303} a"].map(row => {
    var decoder = Decoder(Layout.of_rows([row], 20.0, 30.0), [], options)
    for x in [52.0, 12.0, 72.0] { decoder.tap(Point { x, y: 15.0 }) }
    expect decoder.confirm("g\u{303}ia") == 3
    decoder.offsets
  })

  expect learned[0] == learned[1]
}
