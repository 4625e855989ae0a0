// A vocabulary's spellings, as a tree with a node for each prefix.

part proofs/prefix_tree

import ./alphabet { Alphabet, Letter }
import ./costs { WordCost }
import ./vocabulary { Vocabulary, VocabularyError }

pub type NodeId = index of PrefixTree.nodes

// A word's position in its vocabulary. A lower rank never weighs less.
pub type Rank = u32

// The positions from `start` up to but not including `end`.
pub data Span { start: u32 = 0, end: u32 = 0 }

pub data Node {
  letter: Letter,   // The prefix's last letter. The root has none, so its value means nothing.
  best_rank: Rank,  // The best of all the words that begin with the prefix.
  best_cost: WordCost,
  children: Span = Span {},  // In `nodes`.
  words: Span,               // In `ranks`, the words that are spelled as just this prefix.
}

// The nodes are in breadth-first order, so a node's children are next to each other. `ranks` lists
// the words in the order of their spellings.
pub type PrefixTree {
  pub readonly nodes: List<Node>,
  ranks: List<Rank>,
  pub readonly word_costs: List<WordCost>,
}
  claim every rank in @ranks { rank < @word_costs.size }
  claim every node in @nodes { node.words.start <= node.words.end <= @ranks.size }
  claim every node in @nodes { node.children.end <= @nodes.size }
  // A node's children come after it, so no path goes in a circle.
  claim every at, node in @nodes { node.children.end == 0 or at < node.children.start }
  // Nothing below a node is cheaper than its `best_cost`.
  claim every node in @nodes {
    every at in node.words.start..node.words.end { node.best_cost <= @word_costs[@ranks[at]] }
  }
  claim every node in @nodes {
    every at in node.children.start..node.children.end { node.best_cost <= @nodes[at].best_cost }
  }

pub fn PrefixTree.new(vocabulary: Vocabulary, alphabet: Alphabet) -> PrefixTree
    fails VocabularyError {
  claim if succeeds { result.word_costs.size == vocabulary.words.size }
  claim if succeeds { result.fits(alphabet.keys.size) }

  words = vocabulary.words
  spellings =
    words.map(word => alphabet.spell(word.text) else fail VocabularyError.cannot_type(word.text))
  ranks = by_spelling(spellings)
  word_costs = words.map(word => costs.of_weight(word.weight, words[0].weight))

  var tree = PrefixTree { nodes: [], ranks, word_costs }
  if not words.is_empty() { tree.add_node(0, Span { end: position(words.size) }) }

  var level_start = 0
  for depth in 0..=(spellings.map(spelling => spelling.size).max() else 0) {
    invariant tree.word_costs.size == spellings.size and tree.fits(alphabet.keys.size)
    invariant every at in level_start..tree.nodes.size {
      begin_alike(tree.ranks, tree.nodes[at].words, depth, spellings)
    }

    level_end = tree.nodes.size
    for node in level_start..level_end {
      invariant tree.word_costs.size == spellings.size and tree.fits(alphabet.keys.size)
      invariant every at in node..level_end {
        begin_alike(tree.ranks, tree.nodes[at].words, depth, spellings)
      }

      tree.branch(node, depth, spellings)
    }

    level_start = level_end
  }

  tree
}

// The tree of a single word. Returns none if it has more prefixes than any tree can hold.
pub fn PrefixTree.of_spelling(spelling: [Letter]) -> PrefixTree? {
  claim every count: Size {
    if result is some(tree) and spelling.all(it => it < count) { tree.fits(count) }
  }

  claim if result is some(tree) { tree.nodes.size == spelling.size + 1 }

  size = try u32.of(spelling.size + 1)
  nodes = List.filled_by(size, depth => {
    is_whole = depth == spelling.size
    Node {
      letter: if depth == 0 { 0 } else { spelling[depth - 1] },
      best_rank: 0,
      best_cost: 0,
      children: if is_whole {
        Span {}
      } else {
        Span { start: u32(depth + 1), end: u32(depth + 2) }
      },
      words: if is_whole { Span { end: 1 } } else { Span {} },
    }
  })

  PrefixTree { nodes, ranks: [0], word_costs: [0] }
}

fn by_spelling(spellings: [List<Letter>]) -> List<Rank> {
  claim result.size == spellings.size and result.all(rank => rank < spellings.size)
  claim are_sorted(result, spellings)

  var ranks = List.filled_by(spellings.size, rank => position(rank))
  ranks.sort_with((a, b) => spellings[a] < spellings[b])
  ranks
}

// A new node holds every word that begins with its prefix, until it's branched.
fn PrefixTree.add_node(edit self, letter: Letter, words: Span) {
  proved require words.start < words.end <= @ranks.size

  claim @nodes.size == old @nodes.size + 1 and @nodes[..old @nodes.size] == old @nodes
  claim @nodes[old @nodes.size].letter == letter and @nodes[old @nodes.size].words == words
  claim any at in words.start..words.end {
    @nodes[old @nodes.size].best_cost == @word_costs[@ranks[at]]
  }

  ranks = @ranks[words.start..words.end]
  best_rank = ranks.min() else never

  // This doesn't rely on `ln` keeping the weights' order, which it doesn't promise.
  cheapest = ranks.min_by(rank => @word_costs[rank]) else never
  @nodes.push(Node { letter, best_rank, best_cost: @word_costs[cheapest], words })
}

// Moves a node's longer words to new children, by their next letter.
fn PrefixTree.branch(edit self, node: Int, depth: Int, spellings: [List<Letter>]) {
  proved require 0 <= node < @nodes.size, spellings.size == @word_costs.size
  proved require are_sorted(@ranks, spellings), depth >= 0
  proved require begin_alike(@ranks, @nodes[node].words, depth, spellings)

  claim @nodes.size >= old @nodes.size
  claim every at in node + 1..old @nodes.size { @nodes[at] == (old @nodes)[at] }
  claim every at in old @nodes.size..@nodes.size {
    begin_alike(@ranks, @nodes[at].words, depth + 1, spellings)
  }

  claim every count: Size {
    if (old self).fits(count) and spellings.all(spelling => spelling.all(it => it < count)) {
      @fits(count)
    }
  }

  all = @nodes[node].words
  proof next_letters_are_sorted(@ranks, all, depth, spellings)
  var run = @leading(all, rank => spellings[rank].size == depth)
  @nodes[node].words = run

  first_child = position(@nodes.size)
  spec least = @nodes[node].best_cost
  while run.end < all.end {
    invariant all.start <= run.end
      and first_child <= @nodes.size
      and @nodes[node].best_cost == least
    invariant every at in first_child..@nodes.size {
      begin_alike(@ranks, @nodes[at].words, depth + 1, spellings)
    }

    // The words that end here sorted first, so each of the rest has another letter.
    invariant every at in run.end..all.end { spellings[@ranks[at]].size > depth }

    letter = spellings[@ranks[run.end]][depth]
    run = @leading(Span { start: run.end, end: all.end }, rank => spellings[rank][depth] == letter)
    @add_node(letter, run)
  }

  @nodes[node].children = Span { start: first_child, end: position(@nodes.size) }
}

// Returns the words that come before the first one that doesn't match.
inline fn PrefixTree.leading(self, words: Span, matches: fn(Rank) -> Bool) -> Span {
  Span { ..words, end: words.start + u32(@ranks[words.start..words.end].partition_point(matches)) }
}

fn position(at: Int) -> u32 {
  u32.of(at) else panic("there are under 2^32 words and prefixes")
}

// An empty vocabulary has no root.
pub fn PrefixTree.root(self) -> NodeId? {
  if @nodes.is_empty() { none } else { NodeId.at(@nodes, 0) }
}

// The letters that any word has.
pub fn PrefixTree.letters(self) -> Set<Letter> {
  var letters = Set<Letter>()
  for at in 1..@nodes.size { letters.add(@nodes[at].letter) }
  letters
}

// Several words may have one spelling, as "its" and "it's" usually do.
pub fn PrefixTree.words_at(self, node: NodeId) -> [Rank] {
  proved require Int(node) < @nodes.size

  claim every rank in result { rank < @word_costs.size }
  claim every rank: Rank { result.has(rank) == @ends_at(Int(node), rank) }

  words = @nodes[node].words
  @ranks[words.start..words.end]
}

// Whether all of its letters are in an alphabet of this size.
pub spec fn PrefixTree.fits(self, letter_count: Int) -> Bool {
  every at in 1..@nodes.size { @nodes[at].letter < letter_count }
}

// Whether a word is filed under just this prefix.
pub spec fn PrefixTree.ends_at(self, node: Int, rank: Rank) -> Bool {
  0 <= node < @nodes.size
    and rank < @word_costs.size
    and any at in @nodes[node].words.start..@nodes[node].words.end { @ranks[at] == rank }
}

// Whether a word is filed under a longer prefix that begins with this one.
pub spec fn PrefixTree.ends_below(self, node: Int, rank: Rank) -> Bool {
  decreases max(@nodes.size - node, 0)

  0 <= node < @nodes.size
    and rank < @word_costs.size
    and any child in @nodes[node].children.start..@nodes[node].children.end {
      @ends_at(child, rank) or @ends_below(child, rank)
    }
}

pub proof fn best_cost_is_least(tree: PrefixTree, node: Int, rank: Rank) {
  require tree.ends_at(node, rank) or tree.ends_below(node, rank)
  decreases max(tree.nodes.size - node, 0)

  claim tree.nodes[node].best_cost <= tree.word_costs[rank]

  children = tree.nodes[node].children
  prove every child in children.start..children.end {
    if tree.ends_at(child, rank) or tree.ends_below(child, rank) {
      tree.nodes[child].best_cost <= tree.word_costs[rank]
    }
  } by {
    best_cost_is_least(tree, child, rank)
  }
}
