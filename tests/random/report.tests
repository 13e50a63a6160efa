// Checks the report on random stacks, against real dispatch and against its definition.
import chords { Dispatcher, Mode, shadows }
import sim
import ./inputs { random_fed_chord, random_stack }
import ./model { Command, Result, Step, spare, symbols_of, winner }
import ./session { modes_of, result_of }

fn results_of(modes: List<Mode<Int, Command>>, input: [Int], ignored: Int = 0) -> List<Result> {
  var keys = Dispatcher(modes, 1s, ignored: symbols_of(ignored)), results = List<Result>()
  for bits in input {
    keys.feed(symbols_of(bits), 0s, (output, edit _) => results.push(result_of(output, ignored)))
  }

  keys.flush((output, edit _) => results.push(result_of(output, ignored)))
  results
}

test "the report agrees with what happens when each binding is typed" (_seed: Int) {
  stack = random_stack()
  modes = modes_of(stack)
  var expected = List<(Command, Command)>()
  for layer, sequences in stack {
    for sequence in sequences {
      input = sequence.map(step => step.typed(spare))
      fired = results_of(modes, input)[0].0 else panic("nothing fired")
      if fired != (layer, sequence) { expected.push(((layer, sequence), fired)) }
    }
  }

  report = shadows(modes)
  expect report.map(shadow => (shadow.hidden.binding.command, shadow.hidden_by.binding.command))
    == expected

  // No other input makes a hidden binding fire either.
  fired = results_of(modes, List.filled_by(200, _ => random_fed_chord()))
  for (hidden, _) in expected { expect not fired.any(result => result.0 == hidden) }
}

test "with ignored symbols, a typed binding fires unless it's hidden or disabled" (_seed: Int) {
  stack = random_stack()
  modes = modes_of(stack)
  ignored = Sim.below(8)
  keys = Dispatcher(modes, 1s, ignored: symbols_of(ignored))
  disabled = keys.disabled_bindings().map(found => found.binding.command)
  blamed = Map.of(
    shadows(modes),
    shadow => (shadow.hidden.binding.command, shadow.hidden_by.binding.command),
  )
  for layer, sequences in stack {
    for sequence in sequences {
      command = (layer, sequence)
      fired = results_of(modes, sequence.map(step => step.typed(spare)), ignored)[0].0
      if disabled.has(command) {
        expect fired != command
      } else {
        expect fired == (blamed.get(command) else command)
      }
    }
  }
}

// Whether `steps` matches every input that `others` matches, or a start of each.
fn covers(steps: [Step], others: [Step]) -> Bool {
  steps.size <= others.size and every at, step in steps {
    every bits in 0..16 { step.takes(bits) or not others[at].takes(bits) }
  }
}

test "the report names the bindings that a single higher one covers" (_seed: Int) {
  stack = random_stack()
  var expected = List<(Command, Command)>()
  for layer, sequences in stack {
    for sequence in sequences {
      if winner(stack, steps => covers(steps, sequence)) is some(blamed) and blamed.0 > layer {
        expected.push(((layer, sequence), blamed))
      }
    }
  }

  report = shadows(modes_of(stack))
  expect report.map(shadow => (shadow.hidden.binding.command, shadow.hidden_by.binding.command))
    == expected
}
