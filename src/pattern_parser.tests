import ./outcomes { accepts, complaint }
import ./phrases
import ./problem { BadLine }

test "optional words and alternatives nest" {
  file = "on: [Please], (turn|switch) on [the [big | small]] lamp #2 | let there be light!"
  expect accepts(file, each("turn on lamp #2", "please switch on the small lamp #2"))
  expect accepts(file, "let there be light")
  expect not accepts(file, each("turn on big lamp #2", "turn on lamp", "please let there be light"))
}

test "brackets have to pair up, around whole words" {
  expect complaint("on: (a | b") == "1: expected `)`"
  expect complaint("on: a [b) c") == "1: expected `]`"
  expect complaint("on: a b]") == "1: unexpected `]`"
  expect phrases.parse(
    each("on: light[s]", "on: (bed | bath)room", "on: (bed | bath)(room | rooms)")
  ) fails BadLine { line: 1, problem: :bracket_inside_word }
}

test "a phrase needs words" {
  expect phrases.parse(
    each("on:", "on: ?", "on: a ()", "on: a []", "on: a (b |)", "on: | a")
  ) fails BadLine { line: 1, problem: :no_words }
  expect phrases.parse(each("on: [a] [b]", "on: a | [b]")) fails BadLine {
    line: 1,
    problem: :all_optional,
  }
}

test "a sentence fills each blank at most once" {
  definitions = "\{room} = hall\n<there> = in \{room}\n"
  expect accepts(definitions + `on: {room} on | on <there>`, "on in hall")
  expect complaint(definitions + `on: {room} on [<there>]`)
    == "3: \{room} could be filled twice: define `\{other} = \{room}` for one"
  expect phrases.parse(definitions + `<both> = <there> <there>`) fails BadLine {
    line: 3,
    problem: :filled_twice("room"),
  }
}
