// Checks of what a keyboard's markings decide, and of what they mustn't. The tests of apostrophes,
// Turkish letters and composed accents call them.

import nearkeys { Decoder, Layout, Options, Point, Suggestion, Word }
import unicode
import ./fixtures { centers, offered, press_out, tap_out }

// `keys_for` has each word of a list, and the keys that should type it.
pub fn expect_typed_by(layout: Layout, keys_for: Map<Text, Text>) {
  words = keys_for.map((text, _) => Word { text, weight: 1.0 })
  fresh = Decoder(layout, words, Options { beam_width: 9999, completes_words: false })
  for word, keys in keys_for {
    alike = keys_for.keys().filter(other => keys_for[other] == keys).sorted()
    var pressed = copy fresh, tapped = copy fresh, swiped = copy fresh
    press_out(edit pressed, keys)
    expect offered(pressed, words.size) == alike and pressed.literal() == keys

    tap_out(edit tapped, keys)
    expect offered(tapped, alike.size) == alike and tapped.literal() == keys

    // Each tap was dead center, so a key only moves if a tap is taken to have meant another.
    expect tapped.confirm(word) == keys.char_count() and tapped.offsets == fresh.offsets

    // A swipe scores it as it would a word that's written just as the keys are marked.
    var as_marked = Decoder(layout, [Word { text: keys, weight: 1.0 }])
    as_marked.swipe(centers(layout, keys))
    swiped.swipe(centers(layout, keys))
    expect swiped.suggestions(words.size).has(Suggestion { ..as_marked.suggestions(1)[0], word })
  }
}

pub type KeyNumber = Int where 0 <= it <= 5
pub type Tenths = Int where -6 <= it <= 6
pub data Touch { key: KeyNumber, right: Tenths, down: Tenths }

// It's aimed at keys and not at places, so it can be made on any layout of six keys.
pub type KeyGesture = tap(Touch) | press(KeyNumber) | swipe(Touch, Touch)

// The same text is confirmed on both keyboards, unless it's each one's own literal reading.
pub type Choice = best | first_literal | second_literal | own_literal

// Its accents may be written differently on each.
pub type Form = unchanged | composed | taken_apart
pub data Attempt { gestures: [KeyGesture?; 4], choice: Choice, forms: [Form; 2] }

pub fn Form.of(self, text: Str) -> Text {
  match self {
    :unchanged => text
    :composed => unicode.nfc(text)
    :taken_apart => unicode.nfd(text)
  }
}

// Types the same on two layouts of six keys, which have to offer and learn just the same.
pub fn expect_alike(first: Layout, second: Layout, texts: [Text], attempts: [Attempt]) {
  words = texts.map(text => Word { text, weight: 1.0 })
  for (beam_width, max_slips) in [(2, 0), (256, 0), (2, 2)] {
    var pair =
      [first, second].map(layout => Decoder(layout, words, Options { beam_width, max_slips }))
    for attempt in attempts {
      for gesture in attempt.gestures.filter_map(it => it) {
        for edit decoder in pair { gesture.make_on(edit decoder) }
        expect pair[0].suggestions(words.size) == pair[1].suggestions(words.size)
      }

      chosen = pair.map(decoder => match attempt.choice {
        :best => offered(decoder, 1).join("")
        :first_literal => pair[0].literal()
        :second_literal => pair[1].literal()
        :own_literal => decoder.literal()
      })

      learned = [0, 1].map(side => pair[side].confirm(attempt.forms[side].of(chosen[side])))
      expect learned[0] == learned[1] and pair[0].offsets == pair[1].offsets
    }
  }
}

fn KeyGesture.make_on(self, edit decoder: Decoder) {
  match self {
    :tap(touch) => decoder.tap(touch.on(decoder.layout))
    :press(key) => decoder.press(key)
    :swipe(start, end) => decoder.swipe([start.on(decoder.layout), end.on(decoder.layout)])
  }
}

fn Touch.on(self, layout: Layout) -> Point {
  key = layout.keys[@key]
  Point {
    x: key.center.x + key.width * F64(@right) / 10.0,
    y: key.center.y + key.height * F64(@down) / 10.0,
  }
}
