// The letters that a layout can type, and how a word is spelled with them.

import text_search
import unicode
import ./composition { Exclusion, is_mark }
import ./layout { Layout }
import ./letters { Pairing }

// A letter's position in its alphabet. Upper and lower case are the same letter.
pub type Letter = u32

// `keys` has the numbers of the keys that type each letter.
pub type Alphabet {
  pub readonly pairing: Pairing,
  letters: Map<Char, Letter>,
  exclusions: List<Exclusion>,  // Those of its letters that NFC takes apart.
  pub readonly keys: List<List<Int>>,
}
  claim every _, letter in @letters { letter < @keys.size }
  claim every numbers in @keys { numbers.size > 0 }

pub fn Alphabet.new(layout: Layout) -> Alphabet {
  claim result.fits(layout.keys.size)

  pairing = Pairing(layout.keys.map(key => key.letters[..]))
  var letters = Map<Char, Letter>(), keys = List<List<Int>>()
  for number, key in layout.keys {
    for char in pairing.typed_by(key.letters) {
      next = u32.of(keys.size) else panic("Unicode has under 2^32 characters")
      letter = letters.get_or_insert(char, next)
      if letter == keys.size { keys.push([]) }
      keys[letter].push_unique(number)
    }
  }

  exclusions = composition.exclusions.filter(it => letters.has(it.whole))
  Alphabet { pairing, letters, exclusions, keys }
}

// Returns the letters that a person types for a word, or none if it can't be typed. Whatever has no
// key is left out, unless it's a letter or a digit.
pub fn Alphabet.spell(self, word: Str) -> List<Letter>? {
  claim if result is some(spelling) { spelling.size > 0 and @has_all(spelling) }

  var spelling = List<Letter>()
  for char in @parts_of(word) {
    if @letters.get(char) is some(letter) {
      spelling.push(letter)
    } else {
      spelling.append(try @substitute(char))
    }
  }

  if spelling.is_empty() { none } else { spelling }
}

// Takes apart each character that has no key. An accent then goes back on its letter if that makes
// one that has, so ệ is ê and a dot on a Vietnamese keyboard.
fn Alphabet.parts_of(self, word: Str) -> List<Char> {
  var taken_apart = ""
  text = @pairing.for_spelling(word)
  for char in text.chars {
    if @letters.has(char) {
      taken_apart.push_char(char)
    } else {
      taken_apart.add(unicode.nfd("{char}"))
    }
  }

  var parts = List<Char>(), base = 0
  for part in taken_apart.chars {
    if not is_mark(part) { base = parts.size }
    if base < parts.size
        and unicode.compose_chars(parts[base], part) is some(accented)
        and @letters.has(accented) {
      parts[base] = accented
    } else {
      parts.push(part)
    }
  }

  composition.joined(parts, @exclusions)
}

// Returns what's typed in place of a character that has no key, and that Unicode doesn't take
// apart, such as ø or ß.
fn Alphabet.substitute(self, char: Char) -> List<Letter>? {
  claim if result is some(spelling) { @has_all(spelling) }

  var spelling = List<Letter>()
  plain = text_search.fold("{char}")
  for stand_in in plain.chars {
    if @letters.get(stand_in) is some(letter) {
      spelling.push(letter)
    } else if unicode.is_letter(stand_in) or unicode.is_digit(stand_in) {
      return none
    }
  }

  spelling
}

// Whether every key that it names is in a layout of this size.
pub spec fn Alphabet.fits(self, key_count: Int) -> Bool {
  every numbers in @keys { numbers.all(number => 0 <= number < key_count) }
}

pub spec fn Alphabet.has_all(self, spelling: [Letter]) -> Bool {
  every letter in spelling { letter < @keys.size }
}
