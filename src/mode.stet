part of chords

// A sequence of one or more chords, and the command that it fires.
pub data Binding<S: Symbol, C: Copy + Owned> { steps: List<Chord<S>>, command: C }

// A named set of bindings, which are listed in the order that they were added.
pub type Mode<S: Symbol, C: Copy + Owned> {
  pub readonly name: Text,
  pub readonly bindings: List<Binding<S, C>>,
  trie: Trie<S>,
}
  claim every binding in @bindings { binding.steps.size > 0 }
  // No sequence is bound twice.
  claim every i, binding in @bindings {
    every j, other in @bindings { i == j or binding.steps != other.steps }
  }
  // The trie has every binding, and nothing else.
  claim every at, binding in @bindings {
    any node in @trie.nodes { node.path == binding.steps and node.binding == at }
  }
  claim every node in @trie.nodes {
    if node.binding is some(at) { at < @bindings.size and @bindings[at].steps == node.path }
  }
  claim every node in @trie.nodes {
    node.path.size == 0 or any binding in @bindings { node.path.is_prefix_of(binding.steps) }
  }
  // The report names a mode as it was first named.
  claim every method { @name == old @name }

pub type BindError = no_steps | already_bound

BindError is Shown {
  fn text(self) -> Text {
    match self {
      :no_steps => "a binding needs at least one step"
      :already_bound => "this mode already binds that sequence"
    }
  }
}

pub fn Mode.new(take name: Text) -> Mode<S, C> {
  claim result.name == old name and result.bindings.is_empty()
  claim never panics

  Mode { name, bindings: [], trie: Trie.new() }
}

// Binds a sequence to a command. Each step lists a chord's symbols, as in `[[:ctrl, :k], [:c]]`.
// One binding may begin another, but binding the same sequence twice would lose a command, so it
// fails. To override a binding, put another mode above this one.
pub fn Mode.bind(edit self, steps: [List<S>], take command: C) fails BindError {
  spec sequence = steps.map(symbols => Chord(symbols))

  claim fails == (steps.is_empty() or any binding in old @bindings { binding.steps == sequence })
  claim (fails :no_steps) == steps.is_empty()
  claim if fails { identical(self, old self) }
  claim if succeeds {
    identical(@bindings, old @bindings + [Binding { steps: sequence, command: old command }])
  }

  // Chord.new panics if two symbols have the same rank.
  claim never panics except [Chord.new]
  claim terminates

  chords = steps.map(symbols => Chord(symbols))
  if chords.is_empty() { fail :no_steps }
  if @trie.has(chords) { fail :already_bound }
  @trie.add(chords, @bindings.size)
  @bindings.push(Binding { steps: chords, command })
}

fn Mode.look_up(self, input: [Chord<S>]) -> Lookup {
  claim result.can_grow == @extends(input)
  claim if result.longest is some(index) {
    @is_longest_match(index, input)
  } else {
    not @matches(input)
  }

  @trie.look_up(input)
}

// Whether the input starts with one of this mode's bindings.
pub spec fn Mode.matches(self, input: [Chord<S>]) -> Bool {
  any binding in @bindings { binding.steps.is_prefix_of(input) }
}

// Whether the input is the start of a longer binding of this mode.
pub spec fn Mode.extends(self, input: [Chord<S>]) -> Bool {
  any binding in @bindings {
    input.size < binding.steps.size and input.is_prefix_of(binding.steps)
  }
}

pub spec fn Mode.is_longest_match(self, index: Int, input: [Chord<S>]) -> Bool {
  0 <= index < @bindings.size
    and @bindings[index].steps.is_prefix_of(input)
    and every other in @bindings {
      if other.steps.is_prefix_of(input) { other.steps.size <= @bindings[index].steps.size }
    }
}
