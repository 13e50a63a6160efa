// A binding is disabled if it lists a symbol that the dispatcher ignores. Input is stripped of
// those symbols, so nothing can match it. It stays in its mode, and input never waits for it.
part of chords

// The rest of the report, for a dispatcher that ignores symbols. A binding that lists one of them
// can never fire, even with nothing above it. They're in the same order as for `shadows`.
pub fn Dispatcher.disabled_bindings(self) -> List<LayeredBinding<S, C>> {
  claim every found in result { found.is_in(@modes) and found.binding.lists_any(@ignored) }
  claim every layer, mode in @modes {
    every binding in mode.bindings {
      if binding.lists_any(@ignored) {
        any found in result { found.layer == layer and identical(found.binding, binding) }
      }
    }
  }

  claim never panics
  claim terminates

  var report = List<LayeredBinding<S, C>>()
  for layer, mode in @modes {
    for index in 0..mode.bindings.size {
      if mode.is_disabled(index, @ignored) {
        report.push(binding_at(@modes, Place { layer, index }))
      }
    }
  }

  report
}

fn Mode.is_disabled(self, index: Size, ignored: Set<S>) -> Bool {
  proved require index < @bindings.size

  claim result == @bindings[index].lists_any(ignored)

  if ignored.is_empty() { return false }

  // Every wait comes here. Comparing the two sets is quicker than reading a long binding.
  steps = @bindings[index].steps
  if min(@listed_symbols.size, ignored.size) < steps.size and not @listed_symbols.has_any(ignored) {
    return false
  }

  steps.any(step => step.symbols.any(symbol => ignored.has(symbol)))
}

// With the ignored symbols, this says whether the binding is disabled.
pub spec fn Binding.lists_any(self, symbols: Set<S>) -> Bool {
  any step in @steps {
    any symbol in step.symbols { symbols.has(symbol) }
  }
}

// Whether the input is the start of a longer binding of this mode that isn't disabled.
spec fn Mode.can_grow(self, input: [Chord<S>], ignored: Set<S>) -> Bool {
  any binding in @bindings { binding.extends(input) and not binding.lists_any(ignored) }
}
