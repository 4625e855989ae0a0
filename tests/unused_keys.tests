// Keys for digits and punctuation mustn't change a swipe that doesn't need them.

import nearkeys { Decoder, Layout }
import /bench/trials { qwerty, with_symbols }
import ./fixtures { centers, even }

test "a row of small or large symbol keys leaves a swipe's scores alone" {
  letters = qwerty(20.0, 30.0)
  (width, height) = each((7.0, 10.0), (40.0, 60.0))
  offers = [letters, with_symbols(letters, width, height)].map(layout => {
    var decoder = Decoder(layout, even("cat car cap"))
    decoder.swipe(centers(layout, "cat"))
    decoder.suggestions(9)
  })

  expect offers[1] == offers[0]
  expect offers[1][1].word == "car" and offers[1][1].score == -3.759
}
