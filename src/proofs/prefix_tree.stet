// Why a node's words, which are sorted, fall into a run for each next letter.

part of prefix_tree

spec fn spelling_at(ranks: [Rank], at: Int, spellings: [List<Letter>]) -> List<Letter> {
  if 0 <= at < ranks.size and ranks[at] < spellings.size { spellings[ranks[at]] } else { [] }
}

spec fn are_sorted(ranks: [Rank], spellings: [List<Letter>]) -> Bool {
  opaque

  every later in 0..ranks.size {
    every earlier in 0..later {
      not spelling_at(ranks, later, spellings) < spelling_at(ranks, earlier, spellings)
    }
  }
}

// Whether the words all have the same first `depth` letters.
spec fn begin_alike(ranks: [Rank], words: Span, depth: Int, spellings: [List<Letter>]) -> Bool {
  opaque

  first = spelling_at(ranks, words.start, spellings)
  0 <= depth <= first.size and every at in words.start..words.end {
    depth <= spelling_at(ranks, at, spellings).size
      and spelling_at(ranks, at, spellings)[..depth] == first[..depth]
  }
}

// A word's letter at `depth`, or -1 if it has ended.
spec fn next_letter(spelling: [Letter], depth: Int) -> Int {
  if 0 <= depth < spelling.size { Int(spelling[depth]) } else { -1 }
}

proof fn next_letters_are_sorted(
  ranks: [Rank],
  words: Span,
  depth: Int,
  spellings: [List<Letter>],
) {
  require are_sorted(ranks, spellings), words.end <= ranks.size
  require begin_alike(ranks, words, depth, spellings)

  claim every later in words.start..words.end {
    every earlier in words.start..later {
      next_letter(spelling_at(ranks, earlier, spellings), depth)
        <= next_letter(spelling_at(ranks, later, spellings), depth)
    }
  }
}
