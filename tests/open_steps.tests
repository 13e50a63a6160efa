// Which chords an open step matches. dispatch.tests has which binding wins if several match.
import ./helpers { keys_with, typed }

const fireball = "down+... down+forward+... forward+punch+... = fireball"

test "a fireball fires while block is held, and comes with the chords as they were fed" {
  var keys = keys_with([fireball])
  expect typed(edit keys, "down+block down+forward+block") == ""
  expect typed(edit keys, "forward+punch+block", 10ms)
    == "fireball[block+down, block+down+forward, block+forward+punch]"
}

test "a fireball that lacks a listed symbol is handed back at once" {
  var keys = keys_with([fireball])
  expect typed(edit keys, "down down+forward") == ""
  expect typed(edit keys, "punch", 10ms) == "down down+forward punch"
}

test "a fireball can start at the second chord" {
  var keys = keys_with([fireball])
  expect typed(edit keys, "down down+kick down+forward") == "down"
  expect typed(edit keys, "forward+punch", 10ms)
    == "fireball[down+kick, down+forward, forward+punch]"
}

test "a step that lists nothing takes any chord, unless an exact step does" {
  var keys = keys_with(["f ...", "f esc"])
  expect typed(edit keys, "f") == ""
  expect typed(edit keys, "x", 10ms) == "m(f ...)[f, x]"
  expect typed(edit keys, "f", 20ms) == ""
  expect typed(edit keys, "()", 30ms) == "m(f ...)[f, ()]"
  expect typed(edit keys, "f esc", 40ms) == "m(f esc)"
}
