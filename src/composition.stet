// Puts back together the characters that Unicode excludes from composition.
//
// NFC composes e and an accent into é, but it takes a few letters apart for good, such as the
// Hindi ड़.

import unicode

// Whether a character is written on or beside the one before it, as an accent or a vowel sign is.
pub fn is_mark(char: Char) -> Bool {
  unicode.category(char) is :nonspacing_mark | :spacing_mark | :enclosing_mark
}

// A character that NFC takes apart, into a first part and some marks.
pub data Exclusion { whole: Char, parts: List<Char> }

// Those with the most parts come first.
pub const exclusions: List<Exclusion> = find_exclusions()

fn find_exclusions() -> List<Exclusion> {
  var found = List<Exclusion>()

  // A test checks that the rest of Unicode has none.
  for (first, last) in [(0x344, 0xfb9), (0x2adc, 0x2adc), (0xfb1d, 0xfb4e), (0x1d15e, 0x1d1c0)] {
    for code in first..=last {
      whole = Char.of(u32(code)) else continue
      parts = unicode.nfc("{whole}").char_list()
      if parts.size > 1 { found.push(Exclusion { whole, parts }) }
    }
  }

  found.sorted_by(exclusion => -exclusion.parts.size)
}

// Puts the `wanted` characters back together, wherever their parts are.
pub fn joined(take chars: List<Char>, wanted: [Exclusion]) -> List<Char> {
  if wanted.is_empty() { return chars }

  var letters = List<Char>(), start = 0
  for end in 1..=chars.size {
    if end < chars.size and is_mark(chars[end]) { continue }
    var cluster = copy chars[start..end]
    for exclusion in wanted { exclusion.join_in(edit cluster) }
    letters.append(cluster)
    start = end
  }

  letters
}

// `cluster` is a character and the marks after it. Other marks may come between the parts, where
// Unicode says that their order means nothing.
fn Exclusion.join_in(self, edit cluster: List<Char>) {
  first = @parts.first() else return
  at = cluster.find(first) else return
  var rest = copy cluster[at..]
  for part in @parts { _ = rest.remove(rest.find(part) else return) }
  together = cluster[..at] + [@whole] + rest
  if taken_apart(together) == taken_apart(cluster) { cluster = together }
}

fn taken_apart(chars: [Char]) -> Text { unicode.nfd(chars.map(char => "{char}").join("")) }
