// The characters that a layout's own markings make into one letter.

import ./layout { Layout }

pub type Pairing { has_one_apostrophe: Bool }

pub fn Pairing.new(layout: Layout) -> Pairing {
  marked = layout.keys.flat_map(key => key.letters.char_list())
  Pairing { has_one_apostrophe: marked.has('\'') != marked.has('’') }
}

// Returns a text in the one form that it has however this keyboard is marked.
pub fn Pairing.unified(self, take text: Text) -> Text {
  if @has_one_apostrophe { text = text.replace("’", "'") }
  text
}
