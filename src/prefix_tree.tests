import ./layout { Layout }
import ./vocabulary { Word }

fn abc() -> Alphabet { Alphabet(Layout.of_rows(["a b c"], 1.0, 1.0)) }

fn PrefixTree.find(self, prefix: [Letter]) -> NodeId? {
  var node = try @root()
  for letter in prefix {
    children = @nodes[node].children
    found = try @nodes[children.start..children.end].find_where(child => child.letter == letter)
    node = NodeId.at(@nodes, children.start + found)
  }

  node
}

type Small = a | b | c

test "each prefix has one node, with its words and its best word" (
  drawn: List<(Small, List<Small>, u8)>,
) {
  vocabulary = Vocabulary(drawn.map(((first, rest, weight)) => {
    Word { text: first.name + rest.map(it => it.name).join(""), weight: F64(weight) + 1.0 }
  }))

  alphabet = abc()
  tree = PrefixTree(vocabulary, alphabet)

  var prefixes = Set<Text>()
  for word in vocabulary.words {
    for size in 0..=word.text.size { prefixes.add(word.text[..size]) }
  }

  expect tree.nodes.size == prefixes.size
  for prefix in prefixes {
    node = try tree.find(prefix.bytes.map(byte => u32(byte - 'a')))
    best = try vocabulary.words.find_where(word => word.text.starts_with(prefix))
    expect tree.nodes[node].best_rank == best
      and tree.nodes[node].best_cost == tree.word_costs[best]
    expect tree.words_at(node).map(rank => vocabulary.words[rank])
      == vocabulary.words.filter(word => word.text == prefix)
  }
}

test "words with one spelling share a node, and cost more as they get lighter" {
  words = [Word { text: "a'b", weight: 1.0 }, Word { text: "AB", weight: 10.0 }]
  tree = PrefixTree(Vocabulary(words), abc())
  expect tree.words_at(try tree.find([0, 1])) == [0, 1]
  expect tree.word_costs == [0, 2303]
}

test "the lightest possible word has a cost beside the heaviest" {
  words = [Word { text: "a", weight: F64.max_value() }, Word { text: "b", weight: 5e-324 }]
  expect PrefixTree(Vocabulary(words), abc()).word_costs == [0, 1_454_223]
}

test "a word that can't be typed is refused" {
  words = [Word { text: "cab", weight: 1.0 }, Word { text: "cat", weight: 1.0 }]
  expect PrefixTree(Vocabulary(words), abc()) fails :cannot_type("cat")
}
