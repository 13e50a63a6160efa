part of chords

// A sequence of one or more steps, and the command that it fires. Each step says if it `is_open`.
pub data Binding<S: Symbol, C: Copy + Owned> { steps: List<Chord<S>>, command: C }

// A named set of bindings, which are listed in the order that they were added.
pub type Mode<S: Symbol, C: Copy + Owned> {
  pub readonly name: Text,
  pub readonly bindings: List<Binding<S, C>>,
  trie: Trie<S>,
  open_bindings: List<Size>,
  // This is only here so that `is_disabled` can clear a long binding without reading its steps.
  listed_symbols: Set<S>,
}
  claim every binding in @bindings { binding.steps.size > 0 }
  // No sequence is bound twice.
  claim every i, binding in @bindings {
    every j, other in @bindings { i == j or binding.steps != other.steps }
  }
  // The trie has every binding, and nothing else.
  claim every at, binding in @bindings {
    any node in @trie.nodes { node.path == binding.steps and node.binding == at }
  }
  claim every node in @trie.nodes {
    if node.binding is some(at) { at < @bindings.size and @bindings[at].steps == node.path }
  }
  claim every node in @trie.nodes {
    node.path.size == 0 or any binding in @bindings { node.path.is_prefix_of(binding.steps) }
  }
  // Each node lists just the bindings that go on from it.
  claim every node in @trie.nodes {
    every at in node.longer { at < @bindings.size and node.leads_to(@bindings[at].steps) }
  }
  claim every node in @trie.nodes {
    every at, binding in @bindings {
      if node.leads_to(binding.steps) { node.longer.has(at) }
    }
  }
  // `open_bindings` has the position of every binding that has an open step.
  claim every at in @open_bindings { at < @bindings.size }
  claim every at, binding in @bindings { binding.is_exact() or @open_bindings.has(at) }
  // `listed_symbols` has every symbol that a binding lists.
  claim every binding in @bindings {
    every step in binding.steps {
      every symbol in step.symbols { @listed_symbols.has(symbol) }
    }
  }
  // The report names a mode as it was first named.
  claim every method { @name == old @name }

pub type BindError = no_steps | already_bound

BindError is Shown {
  fn text(self) -> Text {
    match self {
      :no_steps => "a binding needs at least one step"
      :already_bound => "this mode already binds that sequence"
    }
  }
}

pub fn Mode.new(take name: Text) -> Mode<S, C> {
  claim result.name == old name and result.bindings.is_empty()
  claim never panics

  Mode { name, bindings: [], trie: Trie.new(), open_bindings: [], listed_symbols: Set() }
}

// Binds a sequence to a command. Each step lists a chord's symbols, as in `[[:ctrl, :k], [:c]]`.
// One binding may begin another, but binding the same sequence twice would lose a command, so it
// fails. To override a binding, put another mode above this one.
pub fn Mode.bind(edit self, steps: [List<S>], take command: C) fails BindError {
  spec sequence = steps.map(symbols => in_rank_order(symbols))

  claim fails == (steps.is_empty() or any binding in old @bindings { binding.is_exactly(sequence) })
  claim (fails :no_steps) == steps.is_empty()
  claim if fails { identical(self, old self) }
  claim if succeeds {
    @bindings.last() is some(added)
      and added.is_exactly(sequence)
      and identical(added.command, old command)
      and identical(@bindings, old @bindings + [added])
  }

  // That panics if two symbols have the same rank.
  claim never panics except [in_rank_order]
  claim terminates

  @bind_steps(steps.map(symbols => Chord(symbols)), command)
}

// Like `bind`, but any step may be open, as in `[Chord([:f]), Chord.open([])]`. Two bindings are
// only the same if they're also open in the same places.
pub fn Mode.bind_steps(edit self, take steps: List<Chord<S>>, take command: C) fails BindError {
  spec sequence = old steps

  claim fails == (sequence.is_empty() or any binding in old @bindings { binding.steps == sequence })
  claim (fails :no_steps) == sequence.is_empty()
  claim if fails { identical(self, old self) }
  claim if succeeds {
    identical(@bindings, old @bindings + [Binding { steps: sequence, command: old command }])
  }

  claim never panics
  claim terminates

  if steps.is_empty() { fail :no_steps }
  if @trie.has(steps) { fail :already_bound }
  @trie.add(steps, @bindings.size)
  if steps.any(step => step.is_open) { @open_bindings.push(@bindings.size) }
  add_symbols(edit @listed_symbols, steps)
  @bindings.push(Binding { steps, command })
}

fn add_symbols<S: Symbol>(edit symbols: Set<S>, steps: [Chord<S>]) {
  claim every symbol in old symbols { symbols.has(symbol) }
  claim every step in steps {
    every symbol in step.symbols { symbols.has(symbol) }
  }

  for step in steps { symbols.extend(step.symbols) }
}

// What a mode makes of some input. `best` is the winner among its bindings that match a start of
// the input. `can_grow` says whether more input may come, and the mode has a longer binding that
// isn't disabled, and whose start matches all of the input.
type Lookup { best: Size?, can_grow: Bool }

fn Mode.look_up(self, input: [Chord<S>], ignored: Set<S>, may_wait: Bool) -> Lookup {
  claim result.can_grow == (may_wait and @can_grow(input, ignored))
  claim if result.best is some(index) { @is_winner(index, input) } else { not @matches(input) }

  // The trie only finds steps that equal their chords, so each open binding is tried as well.
  reached = @trie.look_up(input)
  var found = Lookup {
    best: reached.best,
    can_grow: may_wait and reached.longer.any(index => not @is_disabled(index, ignored)),
  }

  prove every binding in @bindings {
    if binding.is_exact() {
      binding.matches(input) == binding.steps.is_prefix_of(input)
        and (not binding.extends(input) or input.is_prefix_of(binding.steps))
    }
  }

  for tried, index in @open_bindings {
    invariant if found.can_grow { may_wait and @can_grow(input, ignored) }
    invariant found.can_grow or not may_wait or every at, binding in @bindings {
      if @is_tried(at, tried) { not binding.extends(input) or binding.lists_any(ignored) }
    }

    invariant if found.best is some(best) {
      best < @bindings.size and @bindings[best].matches(input)
    }

    invariant every at, binding in @bindings {
      if @is_tried(at, tried) and binding.matches(input) {
        found.best is some(best) and (at == best or @outranks(best, at))
      }
    }

    steps = @bindings[index].steps
    if steps.size > input.size {
      found.can_grow = found.can_grow
        or (may_wait and steps_accept(steps, input) and not @is_disabled(index, ignored))
    } else if steps_accept(steps, input) {
      if found.best is some(best) and not @prefers(index, best) { continue }
      found.best = index
    }
  }

  found
}

// Whether `look_up` has dealt with a binding, after the trie and this many open bindings.
spec fn Mode.is_tried(self, index: Int, count: Int) -> Bool {
  0 <= index < @bindings.size
    and (@bindings[index].is_exact()
      or any at, open in @open_bindings { at < count and open == index })
}

// Whether one of this mode's bindings matches the input, or a start of it.
pub spec fn Mode.matches(self, input: [Chord<S>]) -> Bool {
  any binding in @bindings { binding.matches(input) }
}

pub spec fn Mode.is_longest_match(self, index: Int, input: [Chord<S>]) -> Bool {
  0 <= index < @bindings.size and @bindings[index].matches(input) and every other in @bindings {
    if other.matches(input) { other.steps.size <= @bindings[index].steps.size }
  }
}

// Whether a binding matches, and wins over each other one of this mode that does.
pub spec fn Mode.is_winner(self, index: Int, input: [Chord<S>]) -> Bool {
  @is_longest_match(index, input) and every at, other in @bindings {
    if at != index and other.matches(input) { @outranks(index, at) }
  }
}
