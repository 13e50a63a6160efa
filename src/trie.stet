part of chords

// An index of a mode's sequences, so that a lookup doesn't depend on how many there are. The root
// is the first node. The nodes are in one list so that a long sequence needs no deep recursion.
type Trie<S: Symbol> { nodes: List<Node<S>> }
  claim @nodes.size > 0 and @nodes[0].path.size == 0
  // Each edge adds its chord to the path.
  claim every node in @nodes {
    every chord, child in node.children {
      child < @nodes.size and @nodes[child].path == node.path + [chord]
    }
  }
  // No edge is missing, and no two nodes have the same path.
  claim every i, node in @nodes {
    every j, other in @nodes {
      if i != j and node.path.is_prefix_of(other.path) {
        node.path.size < other.path.size and node.children.has(other.path[node.path.size])
      }
    }
  }

// `binding` is the position in the mode of the binding that ends here, and `longer` has those of
// the bindings that go on from here. `path` is the chords that lead here from the root.
type Node<S: Symbol> {
  children: Map<Chord<S>, Size> = Map(),
  binding: Size? = none,
  longer: List<Size> = [],
  path: ProofOnly<List<Chord<S>>>,
}

// The longest binding whose steps equal a start of some input, and the longer ones whose first
// steps equal all of it.
type Reached { best: Size?, longer: [Size] }

fn Trie.new() -> Trie<S> { Trie { nodes: [Node { path: proof_only([]) }] } }

fn Trie.add(edit self, steps: [Chord<S>], binding: Size) {
  node = @node_for(steps, binding)
  @nodes[node].binding = binding
}

// Returns a node's child, which is added if it's new.
fn Trie.child(edit self, parent: Size, chord: Chord<S>) -> Size {
  proved require parent < @nodes.size

  claim result < @nodes.size and @nodes[result].path == (old @nodes)[parent].path + [chord]
  claim @grew_toward(old self, @nodes[result].path)
  claim every at, node in @nodes { node.longer == (old self).longer_at(at) }

  if @nodes[parent].children.get(chord) is some(existing) { return existing }
  child = @nodes.size
  @nodes.push(Node { path: proof_only(@nodes[parent].path + [chord]) })
  @nodes[parent].children[chord] = child
  child
}

// Returns the node for a binding's steps, which is added if it's new, and lists the binding in each
// node on the way there.
fn Trie.node_for(edit self, steps: [Chord<S>], binding: Size) -> Size {
  claim result < @nodes.size and @nodes[result].path == steps
  claim @grew_toward(old self, steps)
  claim @listed_along(old self, steps, binding)

  var node: Size = 0
  for at, step in steps {
    invariant node < @nodes.size and @nodes[node].path == steps[..at]

    @nodes[node].longer.push(binding)
    node = @child(node, step)
  }

  node
}

fn Trie.has(self, steps: [Chord<S>]) -> Bool {
  claim result == any node in @nodes { node.path == steps and node.binding is not none }

  var node: Size = 0
  for at, step in steps {
    invariant node < @nodes.size and @nodes[node].path == steps[..at]

    node = @nodes[node].children.get(step) else return false
  }

  @nodes[node].binding is not none
}

fn Trie.look_up(self, input: [Chord<S>]) -> Reached {
  claim @is_last_binding_on(input, result.best)
  claim every node in @nodes {
    if node.path == input { result.longer == node.longer }
  }

  claim (any node in @nodes { node.path == input and result.longer == node.longer })
    or (result.longer.is_empty() and every node in @nodes { not input.is_prefix_of(node.path) })

  var node: Size = 0, longest = @nodes[0].binding
  for at, chord in input {
    invariant node < @nodes.size and @nodes[node].path == input[..at]
    invariant @is_last_binding_on(input[..at], longest)

    node = @nodes[node].children.get(chord) else return Reached { best: longest, longer: [] }
    longest = @nodes[node].binding else longest
  }

  Reached { best: longest, longer: @nodes[node].longer }
}

// Whether the steps pass through this node, and go on.
spec fn Node.leads_to(self, steps: [Chord<S>]) -> Bool {
  @path.size < steps.size and @path.is_prefix_of(steps)
}

// The only change since `before` is new nodes, with no bindings, on the way to `steps`.
spec fn Trie.grew_toward(self, before: Trie<S>, steps: [Chord<S>]) -> Bool {
  before.nodes.size <= @nodes.size and every at, node in @nodes {
    if at < before.nodes.size {
      node.path == before.nodes[at].path and node.binding == before.nodes[at].binding
    } else {
      node.path.is_prefix_of(steps)
        and node.binding is none
        and every other in before.nodes { not node.path.is_prefix_of(other.path) }
    }
  }
}

// Since `before`, the binding has been added to `longer` in just the nodes that lead to `steps`.
spec fn Trie.listed_along(self, before: Trie<S>, steps: [Chord<S>], binding: Size) -> Bool {
  every at, node in @nodes {
    if node.leads_to(steps) {
      node.longer == before.longer_at(at) + [binding]
    } else {
      node.longer == before.longer_at(at)
    }
  }
}

spec fn Trie.longer_at(self, at: Int) -> [Size] {
  if 0 <= at < @nodes.size { @nodes[at].longer } else { [] }
}

// Whether `binding` is the last one on the way to `input`, or is none and there aren't any.
spec fn Trie.is_last_binding_on(self, input: [Chord<S>], binding: Size?) -> Bool {
  any last in @nodes {
    last.path.is_prefix_of(input)
      and last.binding == binding
      and (binding is not none or last.path.size == 0)
      and every node in @nodes {
        if node.path.is_prefix_of(input) and node.binding is not none {
          node.path.size <= last.path.size
        }
      }
  }
}
