// What counts as a letter: which ones a key's label has, and which characters are the same one.

import unicode
import ./composition { is_mark }

// Ukrainian keyboards have this apostrophe, which Unicode counts as a letter.
const modifier_apostrophe = '\u{2bc}'

// Whether a label has more than digits, punctuation and symbols. A vowel sign or an accent counts,
// unless it's only written on a symbol, as in ❤️.
pub fn has_letter(label: Str) -> Bool {
  label.chars.any(char => unicode.is_letter(char) and char != modifier_apostrophe)
    or (label.chars.first() is some(first) and is_mark(first))
}

// Returns the letters that a label lists, each as one character.
fn letters_in(label: Str) -> List<Char> {
  chars = unicode.nfc(label).char_list()
  if not chars.any(char => is_mark(char)) { return chars }

  // Two marks are only joined if there's nothing else, since a key of accents may have any pair.
  wanted = composition.exclusions.filter(it => not is_mark(it.whole) or it.parts == chars)
  composition.joined(chars, wanted)
}

// Returns a label's first letter, exactly as it's written there.
pub fn first_letter(label: Str) -> Text {
  claim result == reading(label)

  if first_of_joining(label) is some(first) { first } else { unicode.first_graphemes(label, 1) }
}

// The first character that a person sees in a label, byte for byte.
pub spec fn reading(label: Str) -> [u8] {
  if first_of_joining(label) is some(first) { return first.bytes }
  label.bytes[..unicode.first_grapheme_size(label)]
}

// Unicode joins a list of marks, or of Korean or Kirat Rai letters, into a single grapheme. Returns
// the first letter of such a label, which may itself be written as up to three characters.
fn first_of_joining(label: Str) -> Str? {
  chars = label.char_list()
  first = try chars.first()
  if not (is_mark(first) or unicode.script(first) is :hangul | :kirat_rai) { return none }

  var size = 1
  for longer in 2..=3 {
    if letters_in(label.first_chars(longer)).size == 1 { size = longer }
  }

  next = try chars.get(size)
  if is_mark(first) or unicode.is_letter(next) { label.first_chars(size) } else { none }
}

// The characters that a layout's own labels make into one letter. `apostrophes` has those that are
// the same letter as a straight apostrophe.
//
// It gives a text two standard forms, for two questions. `for_spelling` asks which keys type it, so
// it ignores case, and composes accents to find a key for é. `for_comparing` asks whether it's the
// literal reading, so it keeps case, since "BA" isn't what was typed on b and a. It takes accents
// apart, or a key for a mark would compose with the key before it, and change that one's letter.
pub type Pairing { apostrophes: List<Char>, is_turkish: Bool }

pub fn Pairing.new(labels: [Str]) -> Pairing {
  marked = labels.flat_map(label => unicode.nfc(label).char_list())
  Pairing {
    apostrophes: paired_apostrophes(marked),
    is_turkish: (marked.has('i') and marked.has('ı')) or (marked.has('İ') and marked.has('I')),
  }
}

fn paired_apostrophes(marked: [Char]) -> List<Char> {
  // Word lists use all three, so a lone key types them all, whichever it's marked with.
  kinds = ['\'', '’', modifier_apostrophe].count(it => marked.has(it))
  if kinds == 1 { return ['’', modifier_apostrophe] }

  // Beside another apostrophe, ʼ is a letter of its own. The other key still types both ' and ’.
  if marked.has('\'') != marked.has('’') { return ['’'] }

  // Either ' and ’ each have a key to type them, or no apostrophe is typed at all.
  []
}

// Returns the letters that a key with this label types, in the form that `for_spelling` gives.
pub fn Pairing.typed_by(self, label: Str) -> List<Char> { letters_in(@for_spelling(label)) }

// Returns a word or a label in the form in which its letters are matched with keys.
pub fn Pairing.for_spelling(self, text: Str) -> Text {
  // Accents are composed first, or the I in a decomposed İ or Î would be paired with a Turkish ı,
  // and again last, since a few letters, such as ǰ, are only one character in lower case.
  unicode.nfc(unicode.fold_simple(@paired(unicode.nfc(text))))
}

// Returns a confirmed word or the literal reading in the form in which the two are compared.
pub fn Pairing.for_comparing(self, text: Str) -> Text {
  parts = @paired(unicode.nfd(text))
  if not @is_turkish { return parts }

  // An accent hides which i it's on. Î is the capital of î, and also of ı and a key for the accent.
  var form = ""
  for letter in unicode.graphemes(parts) {
    marks = letter.strip_prefix("i") else letter.strip_prefix("ı") else ""
    form.add(if marks.is_empty() { letter } else { "i" + marks.replace("\u{307}", "") })
  }

  form
}

// Both forms take this step. It hides which apostrophe a lone key is marked with, and which case a
// Turkish keyboard is marked in, so there even `for_comparing` ignores case.
fn Pairing.paired(self, take text: Text) -> Text {
  for apostrophe in @apostrophes { text = text.replace("{apostrophe}", "'") }
  if @is_turkish {
    text = unicode.fold_simple(text.replace("I", "ı").replace("İ", "i"))
  }

  text
}
