// The caller's words, ranked by weight.

// Only the ratios between weights matter, so counts and probabilities both work.
pub data Word { text: Text, weight: F64 }

// Each case has the word that's at fault.
pub type VocabularyError = bad_weight(Text) | cannot_type(Text)

pub VocabularyError is Shown {
  fn text(self) -> Text {
    match self {
      :bad_weight(word) => "the weight of \"{word}\" has to be finite and above 0"
      :cannot_type(word) => "\"{word}\" can't be typed on this layout"
    }
  }
}

// The heaviest word is first, and a word's position is its rank.
pub type Vocabulary { pub readonly words: List<Word> }
  claim every later in 0..@words.size {
    every earlier in 0..later { @words[earlier].text != @words[later].text }
  }
  claim every rank in 1..@words.size { @words[rank - 1].weight >= @words[rank].weight }

// A word that's listed more than once gets the sum of its weights.
pub fn Vocabulary.new(given: [Word]) -> Vocabulary fails VocabularyError {
  claim if succeeds {
    every word in result.words { is_listed(word.text, given) }
  }

  claim if succeeds { result.words.size <= given.size }

  // No word is lost.
  claim if succeeds {
    every word in given { is_listed(word.text, result.words) }
  }

  var totals = Map<Text, F64>()
  for done, word in given {
    invariant every earlier in given[..done] { totals.has(earlier.text) }
    invariant every text, _ in totals { is_listed(text, given) }
    invariant every _, weight in totals { weight.is_finite() }

    edit total = totals.get_or_insert(word.text, 0.0)
    total += word.weight
    if not (word.weight > 0.0 and total.is_finite()) { fail :bad_weight(word.text) }
  }

  var words = totals.map((text, weight) => Word { text, weight })
  words.sort_by(word => (-word.weight, word.text[..]))
  Vocabulary { words }
}

pub spec fn is_listed(text: Str, words: [Word]) -> Bool {
  any word in words { word.text == text }
}
