// Tests of the package's private parts. Those in tests/ see only what a user would.

type Digit = Int where 0 <= it <= 1

fn chords_of(digits: [Digit]) -> List<Chord<Int>> { digits.map(digit => Chord<Int>([digit])) }

test "the trie agrees with a search of the list" (
  sequences: List<List<Digit>>,
  digits: List<Digit>,
) {
  ignored: List<Digit> = each([], [1])
  var mode = Mode<Int, ()>("mode")
  for sequence in sequences {
    is_new = not mode.bindings.any(binding => binding.steps == chords_of(sequence))
    is_bound = {
      mode.bind(sequence.map(digit => [digit]), ())
      true
    } catch _ {
      false
    }

    expect is_bound == (is_new and not sequence.is_empty())
  }

  bound = mode.bindings.map(binding => binding.steps)
  enabled = bound.filter(steps => not chords_of(ignored).any(chord => steps.has(chord)))
  for size in 0..=digits.size {
    input = chords_of(digits[..size])
    found = mode.look_up(input, Set.of(ignored.map(digit => Int(digit))), may_wait: true)
    matches = bound.filter(steps => input.starts_with(steps))
    expect found.best.map(at => bound[at]) == matches.max_by(steps => steps.size)
    expect found.can_grow == enabled.any(steps => steps.size > size and steps.starts_with(input))
  }
}

type Small = Int where 0 <= it <= 4

test "an exact step accepts the same set, and an open one any set that has its symbols" (
  step: List<Small>,
  fed: List<Small>,
) {
  listed = step.map(symbol => Int(symbol))
  chord = Chord(fed.map(symbol => Int(symbol)))
  expect Chord(listed).accepts(chord) == (Set.of(step) == Set.of(fed))
  expect Chord.open(listed).accepts(chord) == Set.of(fed).has_all(Set.of(step))
}
