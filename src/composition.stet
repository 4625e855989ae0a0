// Which characters are written together as one letter.
//
// Unicode's NFC composes e and an accent into é, but it takes a few letters apart for good, such as
// the Hindi ड़. This module puts those back together.

import unicode

// Whether a character is written on or beside the one before it, as an accent or a vowel sign is.
pub fn is_mark(char: Char) -> Bool {
  unicode.category(char) is :nonspacing_mark | :spacing_mark | :enclosing_mark
}

// A character that NFC takes apart, into a first part and some marks.
pub data Split { whole: Char, parts: List<Char> }

// Those with the most parts come first.
pub const splits: List<Split> = find_splits()

fn find_splits() -> List<Split> {
  var found = List<Split>()

  // A test checks that the rest of Unicode has none.
  for (first, last) in [(0x344, 0xfb9), (0x2adc, 0x2adc), (0xfb1d, 0xfb4e), (0x1d15e, 0x1d1c0)] {
    for code in first..=last {
      whole = Char.of(u32(code)) else continue
      parts = unicode.nfc("{whole}").char_list()
      if parts.size > 1 { found.push(Split { whole, parts }) }
    }
  }

  found.sorted_by(split => -split.parts.size)
}

// Returns the letters that a key's label lists.
pub fn letters_in(label: Str) -> List<Char> {
  chars = unicode.nfc(label).char_list()
  if not chars.any(char => is_mark(char)) { return chars }

  // Two marks are only joined if there's nothing else, since a key of accents may have any pair.
  joined(chars, splits.filter(split => not is_mark(split.whole) or split.parts == chars))
}

// Puts the `wanted` characters back together, wherever their parts are.
pub fn joined(take chars: List<Char>, wanted: [Split]) -> List<Char> {
  if wanted.is_empty() { return chars }

  var letters = List<Char>(), start = 0
  for end in 1..=chars.size {
    if end < chars.size and is_mark(chars[end]) { continue }
    var cluster = copy chars[start..end]
    for split in wanted { split.join_in(edit cluster) }
    letters.append(cluster)
    start = end
  }

  letters
}

// `cluster` is a character and the marks after it. Other marks may come between the parts, where
// Unicode says that their order means nothing.
fn Split.join_in(self, edit cluster: List<Char>) {
  first = @parts.first() else return
  at = cluster.find(first) else return
  var rest = copy cluster[at..]
  for part in @parts { _ = rest.remove(rest.find(part) else return) }
  together = cluster[..at] + [@whole] + rest
  if taken_apart(together) == taken_apart(cluster) { cluster = together }
}

fn taken_apart(chars: [Char]) -> Text { unicode.nfd(chars.map(char => "{char}").join("")) }
