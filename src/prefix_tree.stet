// A vocabulary's spellings, as a tree with a node for each prefix.

import ./alphabet { Alphabet, Letter }
import ./costs { WordCost }
import ./vocabulary { Vocabulary, VocabularyError }

pub type NodeId = index of PrefixTree.nodes

// A word's position in its vocabulary. A lower rank never costs more.
pub type Rank = u32

// The positions from `start` up to but not including `end`.
pub data Span { start: u32 = 0, end: u32 = 0 }

pub data Node {
  letter: Letter,   // The prefix's last letter. The root has none, so its value means nothing.
  best_rank: Rank,  // The best of all the words that begin with the prefix.
  best_cost: WordCost,
  children: Span = Span {},  // In `nodes`.
  words: Span,               // In `ranks`, the words that are spelled as just this prefix.
}

// The nodes are in breadth-first order, so a node's children are next to each other. `ranks` lists
// the words in the order of their spellings.
pub type PrefixTree {
  pub readonly nodes: List<Node>,
  ranks: List<Rank>,
  pub readonly word_costs: List<WordCost>,
}
  claim every rank in @ranks { rank < @word_costs.size }
  claim every node in @nodes { node.words.start <= node.words.end <= @ranks.size }
  claim every node in @nodes { node.children.end <= @nodes.size }
  // A node's children come after it, so no path goes in a circle.
  claim every at, node in @nodes { node.children.end == 0 or at < node.children.start }

pub fn PrefixTree.new(vocabulary: Vocabulary, alphabet: Alphabet) -> PrefixTree
    fails VocabularyError {
  claim if succeeds { result.word_costs.size == vocabulary.words.size }
  claim if succeeds { result.fits(alphabet.keys.size) }

  words = vocabulary.words
  spellings =
    words.map(word => alphabet.spell(word.text) else fail VocabularyError.cannot_type(word.text))
  var ranks = List.filled_by(words.size, rank => position(rank))
  ranks.sort_with((a, b) => spellings[a] < spellings[b])
  word_costs = words.map(word => costs.of_weight(word.weight, words[0].weight))

  var tree = PrefixTree { nodes: [], ranks, word_costs }
  if not words.is_empty() { tree.add_node(0, Span { end: position(words.size) }) }

  var level_start = 0
  for depth in 0..=(spellings.map(spelling => spelling.size).max() else 0) {
    invariant tree.word_costs.size == spellings.size and tree.fits(alphabet.keys.size)

    level_end = tree.nodes.size
    for node in level_start..level_end {
      invariant tree.word_costs.size == spellings.size and tree.fits(alphabet.keys.size)
      invariant level_end <= tree.nodes.size

      tree.branch(node, depth, spellings)
    }

    level_start = level_end
  }

  tree
}

// A new node holds every word that begins with its prefix, until it's branched.
fn PrefixTree.add_node(edit self, letter: Letter, words: Span) {
  proved require words.start < words.end <= @ranks.size

  best_rank = @ranks[words.start..words.end].min() else never
  @nodes.push(Node { letter, best_rank, best_cost: @word_costs[best_rank], words })
}

// Moves a node's longer words to new children, by their next letter.
fn PrefixTree.branch(edit self, node: Int, depth: Int, spellings: [List<Letter>]) {
  proved require 0 <= node < @nodes.size, spellings.size == @word_costs.size

  claim @nodes.size >= old @nodes.size
  claim every count: Size {
    if (old self).fits(count) and spellings.all(spelling => spelling.all(it => it < count)) {
      @fits(count)
    }
  }

  all = @nodes[node].words
  var run = @leading(all, rank => spellings[rank].size == depth)
  @nodes[node].words = run

  first_child = position(@nodes.size)
  while run.end < all.end {
    letter = spellings[@ranks[run.end]].get(depth)
      else panic("a spelling sorts before the longer ones that it begins")
    run = @leading(
      Span { start: run.end, end: all.end },
      rank => spellings[rank].get(depth) == letter,
    )
    @add_node(letter, run)
  }

  @nodes[node].children = Span { start: first_child, end: position(@nodes.size) }
}

// Returns the words that come before the first one that doesn't match.
inline fn PrefixTree.leading(self, words: Span, matches: fn(Rank) -> Bool) -> Span {
  Span { ..words, end: words.start + u32(@ranks[words.start..words.end].partition_point(matches)) }
}

fn position(at: Int) -> u32 {
  u32.of(at) else panic("there are under 2^32 words and prefixes")
}

// An empty vocabulary has no root.
pub fn PrefixTree.root(self) -> NodeId? {
  if @nodes.is_empty() { none } else { NodeId.at(@nodes, 0) }
}

pub inline fn PrefixTree.each_child(self, parent: NodeId, visit: fn(NodeId, Node)) {
  children = @nodes[parent].children
  for child in children.start..children.end { visit(NodeId.at(@nodes, child), @nodes[child]) }
}

// Several words may have one spelling, as "its" and "it's" usually do.
pub fn PrefixTree.words_at(self, node: NodeId) -> [Rank] {
  proved require Int(node) < @nodes.size

  words = @nodes[node].words
  @ranks[words.start..words.end]
}

// Whether all of its letters are in an alphabet of this size.
pub spec fn PrefixTree.fits(self, letter_count: Int) -> Bool {
  every at in 1..@nodes.size { @nodes[at].letter < letter_count }
}
