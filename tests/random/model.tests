// A slow model of the dispatcher, written from the README's rules. It imports nothing from the
// package, so that one slip can't change both.

// A chord is a number whose bits are its symbols, so 0 is the empty chord and 3 has two symbols.
// A mode is a list of sequences, and a command is its own layer and sequence.
pub type Step = exact(Int) | open(Int)
pub type Stack = List<List<List<Step>>>
pub type Command = (Int, List<Step>)

// What fired, or none for a chord that was handed back, and the chords that were used.
pub type Result = (Command?, List<Int>)

// No binding lists this symbol.
pub const spare = 8

// The rules assume that there's still a spare symbol when that one is ignored.
const never_ignored = 16

pub fn symbols_of(bits: Int) -> List<Int> { [2, spare, 1, 4].filter(bit => (bits & bit) != 0) }

pub fn Step.takes(self, bits: Int) -> Bool {
  match self {
    :exact(listed) => bits == listed
    :open(listed) => (bits & listed) == listed
  }
}

fn Step.strictness(self) -> Int {
  if self is :open(listed) { symbols_of(listed).size } else { 99 }
}

// The chord that types this step, with the extra symbols if it's open.
pub fn Step.typed(self, extra: Int) -> Int {
  match self {
    :exact(listed) => listed
    :open(listed) => listed | extra
  }
}

// Whether the steps match the input, or a start of it.
pub fn is_match(steps: [Step], input: [Int]) -> Bool {
  steps.size <= input.size and every at, step in steps { step.takes(input[at]) }
}

// The winner among the bindings that `is_candidate` picks: the highest, then the longest, then the
// stricter step by step, and then the first.
pub fn winner(stack: Stack, is_candidate: fn([Step]) -> Bool) -> Command? {
  var ranked = List<(Int, Int, List<Int>, Int)>()
  for layer, sequences in stack {
    for index, steps in sequences {
      if is_candidate(steps) {
        ranked.push((layer, steps.size, steps.map(step => step.strictness()), -index))
      }
    }
  }

  (layer, _, _, order) = try ranked.max()
  (layer, stack[layer][-order])
}

// Whether typing the rest of some longer binding would fire a command that uses more than the
// input. What's typed next loses its ignored symbols too.
fn could_grow(stack: Stack, input: List<Int>, ignored: Int) -> Bool {
  stack.flatten().any(steps => {
    if steps.size <= input.size or not is_match(steps[..input.size], input) { return false }
    whole = input + steps[input.size..].map(step => step.typed(never_ignored) & ~ignored)
    winner(stack, other => is_match(other, whole)) is some((_, fired)) and fired.size > input.size
  })
}

// Both sides move on to the next stack after the outputs that `switches` marks, of whatever kind.
pub data Plan { stacks: List<Stack>, switches: List<Bool> }

pub fn Plan.stack(self, turn: Int) -> Stack { @stacks[turn % @stacks.size] }

pub fn Plan.switches_after(self, outputs: Int) -> Bool { @switches[outputs % @switches.size] }

pub data Model {
  plan: Plan,
  timeout: Duration,
  half_typed_timeout: Duration?,
  ignored: Int,
  turn: Int = 0,
  pending: List<Int> = [],
  fed_at: Duration = 0s,
  results: List<Result> = [],
}

pub fn Model.stack(self) -> Stack { @plan.stack(@turn) }

// The pending input as it's matched.
fn Model.input(self) -> List<Int> { @pending.map(bits => bits & ~@ignored) }

// A flush has no time, and leaves nothing waiting.
fn Model.resolve(edit self, time: Duration?) {
  while not @pending.is_empty() {
    is_in_time = time is some(now) and (now - @fed_at).abs() < @current_timeout()
    if is_in_time and could_grow(@stack(), @input(), @ignored) { return }

    result: Result = match winner(@stack(), steps => is_match(steps, @input())) {
      some(command) => (command, @pending[..command.1.size])
      none => (none, [@pending[0]])
    }

    @pending.remove_range(0, result.1.size)
    @results.push(result)
    if @plan.switches_after(@results.size) { @turn += 1 }
  }
}

pub fn Model.current_timeout(self) -> Duration {
  is_half_typed = not @stack().flatten().any(steps => is_match(steps, @input()))
  if is_half_typed and @half_typed_timeout is some(second) { second } else { @timeout }
}

pub fn Model.tick(edit self, now: Duration) { @resolve(now) }

pub fn Model.flush(edit self) { @resolve(none) }

pub fn Model.feed(edit self, bits: Int, now: Duration) {
  @tick(now)
  @pending.push(bits)
  @fed_at = now
  @resolve(now)
}
