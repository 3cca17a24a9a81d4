// These tests run the real main on a simulated machine.
import random
import system
import server/scenarios { CommandResult, run_command, write_file }
import ./model

pub const home: Str = embed "../examples/home.phrases"

pub fn with_tool(scene: fn()) {
  scenarios.run(main, autostart: false, files: [("home", home)], scene)
}

// Runs a command on a file of these lines, which is called book. The requests are its input. Only
// bytes that aren't UTF-8, or another name for the file, need `write_file`.
pub fn run_on(lines: [Str], command: Str, requests: [Str] = []) -> CommandResult {
  write_file("book", lines.join("\n"))
  run_command(command, input: requests.join("\n"))
}

pub fn printed(exit_code: u8, lines: [Str]) -> CommandResult {
  CommandResult { exit_code, stdout: lines.join("\n") + "\n" }
}

pub fn refused(message: Str) -> CommandResult {
  CommandResult { exit_code: 2, stderr: "phrases: {message}\n" }
}

test "a request is explained, with each blank" with scenarios {
  with_tool(() => {
    expect run_command("match home Set the Living Room to 50%.") == printed(0, [
      `understood: "set the living room to 50 %"`,
      `  room_level (line 11): set the {room = living room} to {level = 50} %`,
    ])
    expect run_command("match home 'set the living to 50'")
      == printed(3, [`unknown: "set the living to 50"`])
  })
}

test "the example file has nicknames and a preset" with scenarios {
  with_tool(() => {
    expect run_command("match home bedtime in the lounge") == printed(0, [
      `understood: "bedtime in the lounge"`,
      `  room_level {level = 10} (line 17): bedtime in the {room = living room (lounge)}`,
    ])
  })
}

test "the example file has wake words" with scenarios {
  said = each("hey house", "computer")
  with_tool(() => {
    expect run_command("match home '{said}, turn on the hall light'") == printed(0, [
      "understood: \"{said} turn on the hall light\"",
      `  room_on (line 9): turn on the {room = hall} light`,
    ])
  })
}

test "a request with two meanings is ambiguous, unless a priority settles it" with scenarios {
  with_tool(() => {
    expect run_command("match home turn the reading light down") == printed(1, [
      `ambiguous: "turn the reading light down"`,
      `  dim_room (line 12): turn the {room = reading} light down`,
      `  dim_lamp (line 13): turn the {lamp = reading light} down`,
    ])
    expect run_command("match home turn on the reading light") == printed(0, [
      `understood: "turn on the reading light"`,
      `  lamp_on (line 14, priority 1): turn on the {lamp = reading light}`,
      `  outranked: room_on (line 9): turn on the {room = reading} light`,
    ])
  })
}

test "an ambiguous answer lists the outranked readings too" with scenarios {
  file = ["low priority -4: go", "left priority 2: go", "middle: go", "right priority 2: go"]
  with_tool(() => {
    expect run_on(file, "match book go") == printed(1, [
      `ambiguous: "go"`,
      `  left (line 2, priority 2): go`,
      `  right (line 4, priority 2): go`,
      `  outranked: low (line 1, priority -4): go`,
      `  outranked: middle (line 3): go`,
    ])
  })
}

test "with no words, each line of the input is a request" with scenarios {
  with_tool(() => {
    expect run_command("match home", input: "sing\u{1b}[2j\n\n \t\nset hall to half\n")
      == printed(3, [
        "unknown: \"sing\u{fffd}[2j\"",
        `understood: "set hall to half"`,
        `  room_level (line 11): set {room = hall} to {level = 50 (half)}`,
      ])
    expect run_command("match home", input: "") == CommandResult {}
    expect run_command("match home", input: [0xff]) == printed(3, ["unknown: \"\u{fffd}\""])
  })
}

test "after several requests, the exit code is the highest, in any order" with scenarios {
  requests: List<(Text, u8)> = [
    ("set hall to half", 0),
    ("turn the reading light down", 1),
    ("sing", 3),
  ]
  typed = [requests[each(0..3)], requests[each(0..3)], requests[each(0..3)]]
  with_tool(() => {
    input = typed.map(request => request.0).join("\n")
    expect run_command("match home", input: input).exit_code
      == typed.map(request => request.1).max()
  })
}

test "a line that isn't UTF-8 is answered, and so are those after it" with scenarios {
  on = [`understood: "lights on"`, `  on (line 1): lights on`]
  with_tool(() => {
    write_file("book", "on: lights on")
    expect run_command("match book", input: concat(["lights on\ncaf", [0xe9], " on\nlights on\n"]))
      == printed(3, on[..] + ["unknown: \"caf\u{fffd} on\""] + on)
  })
}

// A request is some words and some odd bytes: stray, cut short, overlong, a surrogate, or valid.
fn random_request(edit rng: random.Rng) -> List<u8> {
  odd: List<List<u8>> = [
    [],
    [0xe9],
    [0x80],
    [0xff, 0xfe],
    [0xe2, 0x82],
    [0xf0, 0x9f, 0x98],
    [0xc0, 0xaf],
    [0xed, 0xa0, 0x80],
    copy "é".bytes,
    copy "\u{200b}".bytes,
    copy "\u{fffd}".bytes,
  ]
  (first, second) = (odd[rng.below(odd.size)], odd[rng.below(odd.size)])
  if rng.chance(0.5) {
    concat(["caf", first, " on", second])
  } else {
    concat([first, second, "go"])
  }
}

test "each line is answered as its bytes are on the command line" (seed: u32) with scenarios {
  var rng = random.new(seed)
  requests = List.filled_by(8, _ => random_request(edit rng))
  with_tool(() => {
    write_file("book", "a: go | café on\nb: go\nc: caf\u{fffd} on | \u{fffd}go")
    answers = requests.map(bytes => run_command("match book '{system.decode_file_name(bytes)}'"))
    expect answers.all(answer => answer.stderr.is_empty())
    expect run_command("match book", input: requests.join("\n")) == CommandResult {
      exit_code: answers.map(answer => answer.exit_code).max() else 0,
      stdout: answers.map(answer => answer.stdout).join(""),
    }
  })
}

test "a file that isn't UTF-8 is refused" with scenarios {
  with_tool(() => {
    write_file("book", concat(["on: caf", [0xe9], " on"]))
    result = run_command(each("check book", "match book"), input: "sing")
    expect result.exit_code == 2 and result.stdout.is_empty() and result.stderr.contains("UTF-8")
  })
}

test "a file that's missing or wrong is refused" with scenarios {
  with_tool(() => {
    expect run_command("match absent hello") == refused("absent: no such file or folder")
    expect run_on(["greet: hello", "<very> = very [<very>]"], "match book hello")
      == refused("book:2: <very> refers to itself: <very> -> <very>")
    expect run_command("").exit_code == 2
  })
}

test "check prints each collision, and fails if one is ambiguous" with scenarios {
  with_tool(() => {
    expect run_command("check home") == printed(1, [
      `settled: "turn on the reading light"`,
      `  room_on (line 9): turn on the {room = reading} light`,
      `  lamp_on (line 14, priority 1): turn on the {lamp = reading light}`,
      `  lamp_on (line 14) has a higher priority`,
      "",
      `ambiguous: "turn the reading light down"`,
      `  dim_room (line 12): turn the {room = reading} light down`,
      `  dim_lamp (line 13): turn the {lamp = reading light} down`,
      "",
      `7 phrases, 2 collisions: 1 ambiguous, 1 settled`,
    ])
  })
}

test "a settled collision names the phrase that wins, even if that's a third one" with scenarios {
  file = ["low: go", "top priority 2: go", "middle priority 1: go"]
  with_tool(() => {
    expect run_on(file, "check book") == printed(0, [
      `settled: "go"`,
      `  low (line 1): go`,
      `  top (line 2, priority 2): go`,
      `  top (line 2) has a higher priority`,
      "",
      `settled: "go"`,
      `  low (line 1): go`,
      `  middle (line 3, priority 1): go`,
      `  top (line 2) has a higher priority`,
      "",
      `settled: "go"`,
      `  top (line 2, priority 2): go`,
      `  middle (line 3, priority 1): go`,
      `  top (line 2) has a higher priority`,
      "",
      `3 phrases, 3 collisions: 0 ambiguous, 3 settled`,
    ])
  })
}

test "a request's word can look like an option only after --" with scenarios {
  with_tool(() => {
    expect run_command("match home set -x") == refused("unknown option -x (see --help)")
    expect run_command(each("match home -- set -x", "match -- home set -x"))
      == printed(3, [`unknown: "set -x"`])
  })
}

test "check passes once nothing is ambiguous" with scenarios {
  with_tool(() => {
    result = run_on([home.replace("dim_lamp:", "dim_lamp priority 1:")], "check book")
    expect result.exit_code == 0 and result.stdout.ends_with("0 ambiguous, 2 settled\n")
    expect run_on(["on: lights on"], "check book") == printed(0, ["1 phrase, no collisions"])
  })
}

test "a reading shows the name, and then the nickname that was said" with scenarios {
  file = [
    `{room} = kitchen | living room`,
    `{room = living room} = lounge | front room`,
    `{level} = 0..100`,
    `{level = 50} = half`,
    `room_level: set the {room} to {level}`,
  ]
  requests = [
    "Set the lounge to half.",
    "set the front room to 20",
    "set the living room to 50",
    "set the front to 20",
  ]
  with_tool(() => {
    expect run_on(file, "match book", requests) == printed(3, [
      `understood: "set the lounge to half"`,
      `  room_level (line 5): set the {room = living room (lounge)} to {level = 50 (half)}`,
      `understood: "set the front room to 20"`,
      `  room_level (line 5): set the {room = living room (front room)} to {level = 20}`,
      `understood: "set the living room to 50"`,
      `  room_level (line 5): set the {room = living room} to {level = 50}`,
      `unknown: "set the front to 20"`,
    ])
  })
}

test "nicknames pass only to the blank that lists theirs" with scenarios {
  file = [
    `{other_room = hall} = lobby`,
    `{room} = hall | living room`,
    `{other_room} = {room}`,
    `{room = living room} = lounge`,
    `{Room=Living Room} = den | lounge | living room`,
    `copy: make the {room} like the {other_room}`,
  ]
  requests = [
    "make the living room like the den",
    "make the lounge like the lobby",
    "make the lobby like the lounge",
  ]
  with_tool(() => {
    expect run_on(file, "match book", requests) == printed(3, [
      `understood: "make the living room like the den"`,
      `  copy (line 6): make the {room = living room} like the {other_room = living room (den)}`,
      `understood: "make the lounge like the lobby"`,
      `  copy (line 6): make the {room = living room (lounge)} like the {other_room = hall (lobby)}`,
      `unknown: "make the lobby like the lounge"`,
    ])
  })
}

test "check finds a collision that only a nickname allows, or makes shortest" with scenarios {
  file = [
    `{room} = living room | hall`,
    `{room = living room} = lounge`,
    each(`{scene} = movie | lounge`, `{scene} = movie | lounge | living room`),
    `room_on: light the {room}`,
    `scene: light the {scene} [mode]`,
  ]
  with_tool(() => {
    expect run_on(file, "check book") == printed(1, [
      `ambiguous: "light the lounge"`,
      `  room_on (line 4): light the {room = living room (lounge)}`,
      `  scene (line 5): light the {scene = lounge}`,
      "",
      `2 phrases, 1 collision: 1 ambiguous, 0 settled`,
    ])
  })
}

test "a name said as itself doesn't win over a nickname" with scenarios {
  file = [`{room} = den | hall`, `{room = hall} = den`, `on: light the {room}`]
  answer = [
    `ambiguous: "light the den"`,
    `  on (line 3): light the {room = den}`,
    `  on (line 3): light the {room = hall (den)}`,
  ]
  with_tool(() => {
    expect run_on(file, "match book light the den") == printed(1, answer)
    expect run_on(file, "check book")
      == printed(1, answer + ["", "1 phrase, 1 collision: 1 ambiguous, 0 settled"])
  })
}

test "a nickname for a name that isn't listed is refused, though it's unused" with scenarios {
  file = [`{room} = hall | kitchen`, `{room = attic} = loft`, `all_off: good night`]
  with_tool(() => {
    expect run_on(file, "check book")
      == refused(`book:2: "attic" isn't a name on the list of {room}`)
  })
}

test "a reading shows the presets that it used, and what's said wins over them" with scenarios {
  file = [
    `{room} = bedroom | hall`,
    `{level} = 0..100`,
    `{time} = 7:30 | 8:00`,
    `room_level {room = bedroom} {level = 10}: bedtime [in the {room}]`,
    `alarm {time=7:30} priority 1: wake me [at {time}]`,
  ]
  requests = ["bedtime", "bedtime in the hall", "wake me", "wake me at 8:00"]
  with_tool(() => {
    expect run_on(file, "match book", requests) == printed(0, [
      `understood: "bedtime"`,
      `  room_level {room = bedroom} {level = 10} (line 4): bedtime`,
      `understood: "bedtime in the hall"`,
      `  room_level {level = 10} (line 4): bedtime in the {room = hall}`,
      `understood: "wake me"`,
      `  alarm {time = 7:30} (line 5, priority 1): wake me`,
      `understood: "wake me at 8:00"`,
      `  alarm (line 5, priority 1): wake me at {time = 8:00}`,
    ])
  })
}

test "readings agree whether a name was said, nicknamed or preset" with scenarios {
  file = [
    `{room} = hall | all`,
    `{lamp} = desk lamp | floor lamp`,
    `{lamp = desk lamp} = desk`,
    `room_off: {room} lights off`,
    `room_off {room = all}: all lights off | good night`,
    `lamp_on: turn on the {lamp} [lamp]`,
  ]
  with_tool(() => {
    expect run_on(file, "check book") == printed(0, ["3 phrases, no collisions"])
    expect run_on(file, "match book", ["all lights off", "turn on the desk lamp"]).exit_code == 0
  })
}

test "a preset collides with another name for its blank" with scenarios {
  file = [
    `{room} = hall | kitchen`,
    `room_on {room = hall}: lights on [in the {room}]`,
    `room_on {room = hall}: lights on [in the (hall | kitchen)]`,
    `room_off {room = hall}: good night`,
    `room_off {room = kitchen} priority 1: good night`,
  ]
  with_tool(() => {
    expect run_on(file, "check book") == printed(1, [
      `ambiguous: "lights on in the kitchen"`,
      `  room_on (line 2): lights on in the {room = kitchen}`,
      `  room_on {room = hall} (line 3): lights on in the kitchen`,
      "",
      `settled: "good night"`,
      `  room_off {room = hall} (line 4): good night`,
      `  room_off {room = kitchen} (line 5, priority 1): good night`,
      `  room_off (line 5) has a higher priority`,
      "",
      `4 phrases, 2 collisions: 1 ambiguous, 1 settled`,
    ])
  })
}

test "a preset can't be a nickname" with scenarios {
  file = [
    `{room} = hall | living room`,
    `{room = living room} = lounge`,
    `room_off {room = lounge}: movie time`,
  ]
  with_tool(() => {
    expect run_on(file, "match book movie time")
      == refused(`book:3: "lounge" isn't a name on the list of {room}`)
  })
}

const wakeful: [Str] = [
  "wake = hey house | computer",
  `{room} = kitchen | hall`,
  `room_on: turn on the {room} light`,
]

test "a wake line isn't counted as a phrase" with scenarios {
  with_tool(() => {
    expect run_on(wakeful, "check book") == printed(0, ["1 phrase, no collisions"])
  })
}

test "a wake word is quoted with the request, and left out of the reading" with scenarios {
  with_tool(() => {
    expect run_on(wakeful, "match book 'Hey house,' 'turn on the hall light.'") == printed(0, [
      `understood: "hey house turn on the hall light"`,
      `  room_on (line 3): turn on the {room = hall} light`,
    ])
  })
}

test "each line of input may have a wake word, before nicknames and presets too" with scenarios {
  file = [
    `{room} = bedroom | living room`,
    `{room = living room} = lounge`,
    `{level} = 0..100`,
    `WAKE=Hey House`,
    `room_level: set the {room} to {level}`,
    `room_level {room = bedroom} {level = 10}: bedtime [in the {room}]`,
    `wake: good morning`,
    `wake = computer | hey house # the one in the kitchen`,
  ]
  requests = [
    "Computer, set the lounge to 40",
    "set the bedroom to 5",
    "hey house bedtime",
    "Hey house! Good morning!",
  ]
  with_tool(() => {
    expect run_on(file, "match book", requests) == printed(0, [
      `understood: "computer set the lounge to 40"`,
      `  room_level (line 5): set the {room = living room (lounge)} to {level = 40}`,
      `understood: "set the bedroom to 5"`,
      `  room_level (line 5): set the {room = bedroom} to {level = 5}`,
      `understood: "hey house bedtime"`,
      `  room_level {room = bedroom} {level = 10} (line 6): bedtime`,
      `understood: "hey house good morning"`,
      `  wake (line 7): good morning`,
    ])
  })
}

test "just one whole wake word is passed over, at the start" with scenarios {
  requests = [
    "hey house",
    "hey turn on the hall light",
    "hey house computer turn on the hall light",
    "turn on the hall light, computer",
    "computer turn on the attic light",
  ]
  with_tool(() => {
    expect run_on(wakeful, "match book", requests) == printed(3, [
      `unknown: "hey house"`,
      `unknown: "hey turn on the hall light"`,
      `unknown: "hey house computer turn on the hall light"`,
      `unknown: "turn on the hall light computer"`,
      `unknown: "computer turn on the attic light"`,
    ])
  })
}

test "tied and outranked readings leave out the wake word too" with scenarios {
  file = [
    `wake = computer`,
    `{room} = hall | reading`,
    `{lamp} = reading light`,
    `dim_room: turn the {room} light down`,
    `dim_lamp: turn the {lamp} down`,
    `room_on: turn on the {room} light`,
    `lamp_on priority 1: turn on the {lamp}`,
  ]
  requests = ["computer turn the reading light down", "computer turn on the reading light"]
  with_tool(() => {
    expect run_on(file, "match book", requests) == printed(1, [
      `ambiguous: "computer turn the reading light down"`,
      `  dim_room (line 4): turn the {room = reading} light down`,
      `  dim_lamp (line 5): turn the {lamp = reading light} down`,
      `understood: "computer turn on the reading light"`,
      `  lamp_on (line 7, priority 1): turn on the {lamp = reading light}`,
      `  outranked: room_on (line 6): turn on the {room = reading} light`,
    ])
  })
}

test "check shows a request that a wake word makes ambiguous, as match does" with scenarios {
  file = ["wake = computer", "sleep: computer off", "all_off: off"]
  answer = [
    `ambiguous: "computer off"`,
    `  sleep (line 2): computer off`,
    `  all_off (line 3): off`,
  ]
  with_tool(() => {
    expect run_on(file, "match book computer off") == printed(1, answer)
    expect run_on(file, "check book")
      == printed(1, answer + ["", "2 phrases, 1 collision: 1 ambiguous, 0 settled"])
  })
}

test "a bad wake word refuses the file" with scenarios {
  with_tool(() => {
    expect run_on(["all_off: lights off", "wake = [hey] house"], "match book lights off")
      == refused("book:2: a wake word is plain words, with no brackets, range, part or blank")
    expect run_on(["all_off: lights off", "", "wake = computer |"], "check book")
      == refused("book:3: a wake word is empty: write one as in `wake = hey house | computer`")
  })
}

test "a loop through two parts refuses the file, though no phrase uses it" with scenarios {
  file = ["on: lights on", "<ask> = please [<more>]", "<more> = really <ask>"]
  with_tool(() => {
    expect run_on(file, "check book")
      == refused("book:2: <ask> refers to itself: <ask> -> <more> -> <ask>")
  })
}

test "an ambiguous sentence is shown, though a shorter one is settled" with scenarios {
  file = ["a: lights [down [low]]", "b: lights [down] [low]", "c priority 1: lights"]
  with_tool(() => {
    expect run_on(file, "check book") == printed(1, [
      `ambiguous: "lights down"`,
      `  a (line 1): lights down`,
      `  b (line 2): lights down`,
      "",
      `settled: "lights"`,
      `  a (line 1): lights`,
      `  c (line 3, priority 1): lights`,
      `  c (line 3) has a higher priority`,
      "",
      `settled: "lights"`,
      `  b (line 2): lights`,
      `  c (line 3, priority 1): lights`,
      `  c (line 3) has a higher priority`,
      "",
      `3 phrases, 3 collisions: 1 ambiguous, 2 settled`,
    ])
  })
}

test "a phrase with a negative priority is a fallback" with scenarios {
  file = [
    `{room} = hall | den | attic`,
    `ask priority -1: light the {room}`,
    `hall_on: light the hall`,
    `den_on: light the den`,
    `scene: light the den [up]`,
  ]
  requests = ["Light the attic.", "light the den", "", "light the hall"]
  with_tool(() => {
    expect run_on(file, "match book", requests) == printed(1, [
      `understood: "light the attic"`,
      `  ask (line 2, priority -1): light the {room = attic}`,
      `ambiguous: "light the den"`,
      `  den_on (line 4): light the den`,
      `  scene (line 5): light the den`,
      `  outranked: ask (line 2, priority -1): light the {room = den}`,
      `understood: "light the hall"`,
      `  hall_on (line 3): light the hall`,
      `  outranked: ask (line 2, priority -1): light the {room = hall}`,
    ])
  })
}

test "check shows the collisions of a wake word that begins another, or a phrase" with scenarios {
  file = [
    "wake = hey | hey house",
    "all_on: house lights",
    "here_on: lights",
    "sleep priority 1: hey off",
    "all_off: off",
  ]
  with_tool(() => {
    expect run_on(file, "check book") == printed(1, [
      `ambiguous: "hey house lights"`,
      `  all_on (line 2): house lights`,
      `  here_on (line 3): lights`,
      "",
      `settled: "hey off"`,
      `  sleep (line 4, priority 1): hey off`,
      `  all_off (line 5): off`,
      `  sleep (line 4) has a higher priority`,
      "",
      `4 phrases, 2 collisions: 1 ambiguous, 1 settled`,
    ])
  })
}

test "alternatives that begin alike keep their own endings" with scenarios {
  file = [
    `{room} = big hall`,
    `{lamp} = big lamp`,
    `a: {room} on | {lamp} off | [the] fan up | [the] blind down`,
    `b: big lamp on | big hall off | the fan down | blind up`,
    `c: big lamp off`,
  ]
  with_tool(() => {
    expect run_on(file, "check book") == printed(1, [
      `ambiguous: "big lamp off"`,
      `  a (line 3): {lamp = big lamp} off`,
      `  c (line 5): big lamp off`,
      "",
      `3 phrases, 1 collision: 1 ambiguous, 0 settled`,
    ])
  })
}

test "after --, even --help is a word of the request" with scenarios {
  with_tool(() => {
    expect run_on(["play: play -x [--help]"], "match book -- play -x --help")
      == printed(0, [`understood: "play -x --help"`, `  play (line 1): play -x --help`])
  })
}

test "the summary's counts have commas" {
  expect report.summary(1000, 1200, 34_000)
    == "1,000 phrases, 35,200 collisions: 1,200 ambiguous, 34,000 settled"
}

fn expect_answer_as_in(book: model.Book, request: [Text]) {
  top = book.top_priority(request)
  var best = List<Text>(), outranked = List<Text>()
  for phrase in book.phrases {
    for line in phrase.explanations(request) {
      if phrase.priority == top {
        best.push("  {line}")
      } else {
        outranked.push("  outranked: {line}")
      }
    }
  }

  result = run_on([book.file], "match book {request.join(" ")}")
  lines = result.stdout.lines().map(line => copy line)
  if book.meanings(request).size > 1 {
    expect result.exit_code == 1 and lines[0] == "ambiguous: \"{request.join(" ")}\""
    expect lines[1..].sorted() == (best + outranked).sorted()
  } else {
    expect result.exit_code == 0 and lines[0] == "understood: \"{request.join(" ")}\""
    expect best.has(lines[1]) and lines[2..].sorted() == outranked.sorted()
  }
}

test "match prints the model's readings, with each name marked" (seed: u32) with scenarios {
  book = model.random_book(seed)
  with_tool(() => {
    for phrase in book.phrases {
      longest =
        phrase.sayings.max_by(saying => saying.words.size) else panic("a phrase says something")
      expect_answer_as_in(book, longest.words)
      expect_answer_as_in(book, phrase.sayings[Int(seed) % phrase.sayings.size].words)
    }
  })
}

// Returns whether the collision is ambiguous.
fn expect_collision_of(book: model.Book, a: model.Taught, b: model.Taught, lines: [Str]) -> Bool {
  (label, some(quoted)) = lines[0].cut_text(": ") else panic("a collision begins with its sentence")
  sentence = quoted.trim_chars("\"").words().map(word => copy word)
  expect a.explanations(sentence).any(line => lines[1] == "  {line}")
  expect b.explanations(sentence).any(line => lines[2] == "  {line}")

  top = book.top_priority(sentence)
  if top == min(a.priority, b.priority) {
    expect label == "ambiguous" and lines.size == 3
    return true
  }

  expect label == "settled" and lines.size == 4
  expect book.phrases.any(winner => {
    winner.priority == top
      and not winner.explanations(sentence).is_empty()
      and lines[3] == "  {winner.action} (line {winner.line}) has a higher priority"
  })

  false
}

test "check prints each of the model's collisions, and counts them" (seed: u32) with scenarios {
  book = model.random_book(seed)
  with_tool(() => {
    result = run_on([book.file], "check book")
    var blocks = result.stdout.split_text("\n\n").list(), total = 0, ambiguous = 0
    for index, a in book.phrases {
      for b in book.phrases[index..] {
        if model.colliding_sentences(a, b).is_empty() { continue }
        total += 1
        if expect_collision_of(book, a, b, blocks.remove(0).lines()) { ambiguous += 1 }
      }
    }

    noun = if total == 1 { "collision" } else { "collisions" }
    counts = "{total} {noun}: {ambiguous} ambiguous, {total - ambiguous} settled"
    expect blocks == ["6 phrases, {if total == 0 { "no collisions" } else { counts }}\n"]
    expect result.exit_code == if ambiguous > 0 { 1 } else { 0 }
  })
}
