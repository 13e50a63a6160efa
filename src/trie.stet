part of chords

// An index of a mode's sequences, so that a lookup doesn't depend on how many there are. The root
// is the first node. The nodes are in one list so that a long sequence needs no deep recursion.
type Trie<S: Symbol> { nodes: List<Node<S>> }

// `binding` is the position in the mode of the binding that ends here.
type Node<S: Symbol> { children: Map<Chord<S>, Size> = Map(), binding: Size? = none }

// What a mode makes of some input. `longest` is its longest binding that the input starts with, and
// `can_grow` says whether it has a longer binding that starts with all of the input.
type Lookup { longest: Size?, can_grow: Bool }

fn Trie.new() -> Trie<S> { Trie { nodes: [Node {}] } }

fn Trie.add(edit self, steps: [Chord<S>], binding: Size) {
  var node: Size = 0
  for step in steps {
    unused = @nodes.size
    node = @nodes[node].children.get_or_insert(step, unused)
    if node == unused { @nodes.push(Node {}) }
  }

  @nodes[node].binding = binding
}

fn Trie.has(self, steps: [Chord<S>]) -> Bool {
  var node: Size = 0
  for step in steps { node = @nodes[node].children.get(step) else return false }
  @nodes[node].binding is not none
}

fn Trie.look_up(self, input: [Chord<S>]) -> Lookup {
  var node: Size = 0, longest: Size? = none
  for chord in input {
    node = @nodes[node].children.get(chord) else return Lookup { longest, can_grow: false }
    longest = @nodes[node].binding else longest
  }

  Lookup { longest, can_grow: not @nodes[node].children.is_empty() }
}
