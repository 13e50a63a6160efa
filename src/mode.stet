part of chords

// A sequence of one or more chords, and the command that it fires.
pub data Binding<S: Symbol, C: Copy + Owned> { steps: List<Chord<S>>, command: C }

// A named set of bindings, which are listed in the order that they were added.
pub type Mode<S: Symbol, C: Copy + Owned> {
  pub readonly name: Text,
  pub readonly bindings: List<Binding<S, C>>,
  trie: Trie<S>,
}

pub type BindError = no_steps | already_bound

BindError is Shown {
  fn text(self) -> Text {
    match self {
      :no_steps => "a binding needs at least one step"
      :already_bound => "this mode already binds that sequence"
    }
  }
}

pub fn Mode.new(take name: Text) -> Mode<S, C> { Mode { name, bindings: [], trie: Trie.new() } }

// Binds a sequence to a command. Each step lists a chord's symbols, as in `[[:ctrl, :k], [:c]]`.
// One binding may begin another, but binding the same sequence twice would lose a command, so it
// fails. To override a binding, put another mode above this one.
pub fn Mode.bind(edit self, steps: [List<S>], take command: C) fails BindError {
  chords = steps.map(symbols => Chord(symbols))
  if chords.is_empty() { fail :no_steps }
  if @trie.has(chords) { fail :already_bound }
  @trie.add(chords, @bindings.size)
  @bindings.push(Binding { steps: chords, command })
}
