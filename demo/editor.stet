// A small modal editor, played from a script of keys. It shows a variant as the symbol, a command
// that changes modes, text that's handed back to be inserted, and the shadowing report.
import chords { Dispatcher, Mode, Output, Symbol, shadows }

type Key = ctrl | letter(Char)

Key is Symbol {
  fn rank(self) -> Int {
    match self {
      :ctrl => -1
      :letter(letter) => Int(letter)
    }
  }
}

Key is Shown {
  fn text(self) -> Text {
    match self {
      :ctrl => "ctrl"
      :letter(letter) => "{letter}"
    }
  }
}

type Command = save | quit | cut | insert | insert_at_start | leave_insert | erase

type Editor { text: Text = "", normal: Mode<Key, Command>, inserting: Mode<Key, Command> }

fn plain(letters: Str) -> List<List<Key>> { letters.chars.map(letter => [:letter(letter)]) }

fn with_ctrl(letters: Str) -> List<List<Key>> {
  letters.chars.map(letter => [:ctrl, :letter(letter)])
}

// The bottom layer always stays, and the editor swaps the one above it.
fn Editor.handle(edit self, output: Output<Key, Command>, edit modes: List<Mode<Key, Command>>) {
  match output {
    :fired(command, steps) => {
      Console.print("{steps} fires {command}")
      match command {
        :insert | :insert_at_start => modes[1] = @inserting
        :leave_insert => modes[1] = @normal
        :erase => _ = @text.pop()
        :save => Console.print("saved \"{@text}\"")
        :quit | :cut => {}
      }
    }
    :unused(chord) => if modes[1].name == @inserting.name and chord.symbols is [:letter(letter)] {
      @text.push_char(letter)
    }
  }
}

fn main() {
  var global = Mode<Key, Command>("global")
  global.bind(with_ctrl("xs"), :save)
  global.bind(with_ctrl("xc"), :quit)

  var normal = Mode<Key, Command>("normal")
  normal.bind(plain("i"), :insert)
  normal.bind(plain("ii"), :insert_at_start)
  normal.bind(plain("x"), :erase)

  var inserting = Mode<Key, Command>("insert")
  inserting.bind(plain("jk"), :leave_insert)

  var editor = Editor { normal, inserting }
  var keys = Dispatcher([global, normal], timeout: 500ms)

  // The first x is text, since the i before it fires first. So is the j that no k follows.
  var now = 0s
  for symbols in plain("ixj-raysjkx") + with_ctrl("xs") {
    now += 100ms
    keys.feed(symbols, now, (output, edit modes) => editor.handle(output, edit modes))
  }

  keys.flush((output, edit modes) => editor.handle(output, edit modes))

  // What would a plug-in that takes Ctrl+X break?
  var clipboard = Mode<Key, Command>("clipboard")
  clipboard.bind(with_ctrl("x"), :cut)
  for shadow in shadows(keys.modes + [clipboard]) { Console.print("{shadow}") }
}
