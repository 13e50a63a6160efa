// Controller combos in a game loop. It shows chords of buttons, time counted in frames, and `tick`.
import chords { Dispatcher, Mode, Output, Symbol }

type Button = down | forward | punch | kick

Button is Symbol {
  fn rank(self) -> Int { Int(self) }
}

type Move = jab | one_two | throw | fireball

const frame_time = 16667us

// What the player presses on each frame. The second try at a fireball is too slow.
table pressed(frame: Int) -> List<Button>? {
  0 or 80        => [:down]
  3 or 83        => [:down, :forward]
  6 or 99        => [:forward, :punch]
  20 or 40 or 44 => [:punch]
  60             => [:kick, :punch]
  else           => none
}

fn show(frame: Int, output: Output<Button, Move>) {
  match output {
    :fired(move, _) => Console.print("frame {frame}: {move}!")
    :unused(chord) => Console.print("frame {frame}: plain {chord}")
  }
}

fn main() {
  var moves = Mode<Button, Move>("standing")
  moves.bind([[:punch]], :jab)
  moves.bind([[:punch], [:punch]], :one_two)
  moves.bind([[:punch, :kick]], :throw)
  moves.bind([[:down], [:down, :forward], [:forward, :punch]], :fireball)

  var pad = Dispatcher([moves], timeout: frame_time * 8)
  for frame in 0..120 {
    now = frame_time * frame
    pad.tick(now, (output, edit _) => show(frame, output))
    if pressed(frame) is some(buttons) {
      pad.feed(buttons, now, (output, edit _) => show(frame, output))
    }
  }
}
