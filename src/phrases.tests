import ./outcomes { accepts, complaint, outcome }
import ./problem { BadLine }
import ./syntax/source { line_endings }

test "a phrase has a line, an action and a priority" {
  phrases = parse("\u{feff}#Mine\r\n\r\nLights_On: on\r\nnight priority -2 : sleep # at ten\n")
  expect phrases.map(phrase => (phrase.line, phrase.action, phrase.priority))
    == [(3, "lights_on", 0), (4, "night", -2)]
  expect phrases[1].pattern == :word("sleep")
  expect parse("").is_empty()
}

const preset_lists = "\{room} = living room | \{more}\n\{more} = hall\n\{time} = 7:30 | 0..9\n"

test "presets stand between the action and the priority, in the order written" {
  heading = each(
    `go {time = 7:30} {room = living room} priority 2`,
    `GO{Time=7:30}{ room= Living  Room! }PRIORITY 2 `,
  )
  [phrase] = parse("{heading}: at 8:00\n{preset_lists}") else panic("the file has one phrase")
  expect (phrase.action, phrase.priority) == ("go", 2)
  expect phrase.presets == [
    Binding { label: "time", name: ["7:30"] },
    Binding { label: "room", name: ["living", "room"] },
  ]
  expect phrase.pattern == :sequence([:word("at"), :word("8:00")])
}

test "a preset needs a defined blank and a name on its list, once in a phrase" {
  start = "{preset_lists}\{more = hall} = lobby\ngo"
  expect complaint(start + ` {room = hall} {more = hall} {time = 9}: go`) == "accepted"
  expect complaint(start + ` {lamp = hall}: go`) == `5: {lamp} isn't defined`
  expect complaint(start + ` {room =}: go`) == "5: expected a name after `\{room =`"
  name = each("attic", "living", "lobby", "7:30")
  expect complaint("{start} \{room = {name}}: go \{room}")
    == "5: \"{name}\" isn't a name on the list of \{room}"
  expect complaint("{start} \{room = hall} \{time = 1} \{Room = {each("hall", "living room")}}: go")
    == `5: {room} is preset twice in this phrase`
}

test "a preset that's out of place or malformed is refused" {
  heading = each(
    `go priority 1 {room = hall}`,
    `go priority {room = hall} 1`,
    `go {time = 1} priority 1 {room = hall}`,
    `go {time = 1} {room}`,
  )
  expect complaint("{heading}: go\n{preset_lists}")
    == "1: a preset is written `\{BLANK = NAME}`, after the action and before any priority"
  expect parse(
    each(`go on {room = hall}: go`, `g{room = hall}o: go`, `go {room}: go`)
  ) fails BadLine { line: 1, problem: :spaced_action }
  expect complaint(`go {room = hall: go`) == "1: expected `}`"
  expect parse(`go {time = 7:30} go`) fails BadLine { line: 1, problem: :bad_heading }
}

const example: Str = embed "../examples/home.phrases"

test "a damaged file is either read or refused at one of its lines" (position: u16, text: Text) {
  at = Int(position) % example.size
  file = example[..at] + text + example[at + 1..]
  var with_lf = copy file
  for ending in line_endings { with_lf = with_lf.replace(ending, "\n") }
  _ = parse(file) catch bad {
    expect 1 <= bad.line <= with_lf.lines().size and not bad.problem.message().is_empty()
  }
}
