// The characters that a layout's own markings make into one letter.

import unicode
import ./layout { Layout }

// Ukrainian keyboards have this apostrophe, which Unicode counts as a letter.
pub const modifier_apostrophe = '\u{2bc}'

// `apostrophes` has the other marks that are the same letter as a straight apostrophe.
pub type Pairing { apostrophes: List<Char>, is_turkish: Bool }

pub fn Pairing.new(layout: Layout) -> Pairing {
  marked = layout.keys.flat_map(key => unicode.nfc(key.letters).char_list())
  Pairing {
    apostrophes: paired_apostrophes(marked),
    is_turkish: (marked.has('i') and marked.has('ı')) or (marked.has('İ') and marked.has('I')),
  }
}

fn paired_apostrophes(marked: [Char]) -> List<Char> {
  match (marked.has('\''), marked.has('’'), marked.has(modifier_apostrophe)) {
    (true, true, _) | (false, false, false) => []
    (true, false, true) | (false, true, true) => ['’']
    (true, false, false) | (false, true, false) | (false, false, true) => ['’', modifier_apostrophe]
  }
}

// Returns a text in the one form that it has whichever apostrophe a lone key is marked with, and
// whichever case a Turkish keyboard is marked in.
pub fn Pairing.unified(self, take text: Text) -> Text {
  for apostrophe in @apostrophes { text = text.replace("{apostrophe}", "'") }
  if @is_turkish {
    text = unicode.fold_simple(text.replace("I", "ı").replace("İ", "i"))
  }

  text
}

// Returns a text in the one form that it has however the keys that read as it are marked, with
// their accents composed or not.
pub fn Pairing.comparable(self, text: Str) -> Text {
  parts = @unified(unicode.nfd(text))
  if not @is_turkish { return parts }

  // An accent hides which i it's on. Î is the capital of î, and also of ı and a key for the accent.
  var plain = ""
  for letter in unicode.graphemes(parts) {
    marks = letter.strip_prefix("i") else letter.strip_prefix("ı") else ""
    plain.add(if marks.is_empty() { letter } else { "i" + marks.replace("\u{307}", "") })
  }

  plain
}
