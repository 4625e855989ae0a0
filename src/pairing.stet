// The characters that a layout's own markings make into one letter.

import unicode
import ./layout { Layout }

pub type Pairing { has_one_apostrophe: Bool, is_turkish: Bool }

pub fn Pairing.new(layout: Layout) -> Pairing {
  marked = layout.keys.flat_map(key => unicode.nfc(key.letters).char_list())
  Pairing {
    has_one_apostrophe: marked.has('\'') != marked.has('’'),
    is_turkish: (marked.has('i') and marked.has('ı')) or (marked.has('İ') and marked.has('I')),
  }
}

// Returns a text in the one form that it has whichever apostrophe a lone key is marked with, and
// whichever case a Turkish keyboard is marked in.
pub fn Pairing.unified(self, take text: Text) -> Text {
  if @has_one_apostrophe { text = text.replace("’", "'") }
  if @is_turkish {
    text = unicode.fold_simple(text.replace("I", "ı").replace("İ", "i"))
  }

  text
}

// Returns a text in the one form that it has however the keys that read as it are marked, with
// their accents composed or not.
pub fn Pairing.comparable(self, text: Str) -> Text {
  parts = @unified(unicode.nfd(text))
  if not @is_turkish { return parts }

  // An accent hides which i it's on. Î is the capital of î, and also of ı and a key for the accent.
  var plain = ""
  for letter in unicode.graphemes(parts) {
    marks = letter.strip_prefix("i") else letter.strip_prefix("ı") else ""
    plain.add(if marks.is_empty() { letter } else { "i" + marks.replace("\u{307}", "") })
  }

  plain
}
