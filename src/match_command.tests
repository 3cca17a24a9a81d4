// What `match` prints for a request, and its exit code.
import server/scenarios { run_command }
import ./main { printed, run_on, with_tool }
import ./model

test "a request is explained, with each blank" with scenarios {
  with_tool(() => {
    expect run_command("match home Set the Living Room to 50%.") == printed(0, [
      `understood: "set the living room to 50 %"`,
      `  room_level (line 11): set the {room = living room} to {level = 50} %`,
    ])
    expect run_command("match home 'set the living to 50'")
      == printed(3, [`unknown: "set the living to 50"`])
  })
}

test "a request with two meanings is ambiguous, unless a priority settles it" with scenarios {
  with_tool(() => {
    expect run_command("match home turn the reading light down") == printed(1, [
      `ambiguous: "turn the reading light down"`,
      `  dim_room (line 12): turn the {room = reading} light down`,
      `  dim_lamp (line 13): turn the {lamp = reading light} down`,
    ])
    expect run_command("match home turn on the reading light") == printed(0, [
      `understood: "turn on the reading light"`,
      `  lamp_on (line 14, priority 1): turn on the {lamp = reading light}`,
      `  outranked: room_on (line 9): turn on the {room = reading} light`,
    ])
  })
}

test "an ambiguous answer lists the outranked readings too" with scenarios {
  file = ["low priority -4: go", "left priority 2: go", "middle: go", "right priority 2: go"]
  with_tool(() => {
    expect run_on(file, "match book go") == printed(1, [
      `ambiguous: "go"`,
      `  left (line 2, priority 2): go`,
      `  right (line 4, priority 2): go`,
      `  outranked: low (line 1, priority -4): go`,
      `  outranked: middle (line 3): go`,
    ])
  })
}

test "a phrase with a negative priority is a fallback" with scenarios {
  file = [
    `{room} = hall | den | attic`,
    `ask priority -1: light the {room}`,
    `hall_on: light the hall`,
    `den_on: light the den`,
    `scene: light the den [up]`,
  ]
  requests = ["Light the attic.", "light the den", "", "light the hall"]
  with_tool(() => {
    expect run_on(file, "match book", requests) == printed(1, [
      `understood: "light the attic"`,
      `  ask (line 2, priority -1): light the {room = attic}`,
      `ambiguous: "light the den"`,
      `  den_on (line 4): light the den`,
      `  scene (line 5): light the den`,
      `  outranked: ask (line 2, priority -1): light the {room = den}`,
      `understood: "light the hall"`,
      `  hall_on (line 3): light the hall`,
      `  outranked: ask (line 2, priority -1): light the {room = hall}`,
    ])
  })
}

test "the example file has nicknames and a preset" with scenarios {
  with_tool(() => {
    expect run_command("match home bedtime in the lounge") == printed(0, [
      `understood: "bedtime in the lounge"`,
      `  room_level {level = 10} (line 17): bedtime in the {room = living room (lounge)}`,
    ])
  })
}

test "a reading shows the name, and then the nickname that was said" with scenarios {
  file = [
    `{room} = kitchen | living room`,
    `{room = living room} = lounge | front room`,
    `{level} = 0..100`,
    `{level = 50} = half`,
    `room_level: set the {room} to {level}`,
  ]
  requests = [
    "Set the lounge to half.",
    "set the front room to 20",
    "set the living room to 50",
    "set the front to 20",
  ]
  with_tool(() => {
    expect run_on(file, "match book", requests) == printed(3, [
      `understood: "set the lounge to half"`,
      `  room_level (line 5): set the {room = living room (lounge)} to {level = 50 (half)}`,
      `understood: "set the front room to 20"`,
      `  room_level (line 5): set the {room = living room (front room)} to {level = 20}`,
      `understood: "set the living room to 50"`,
      `  room_level (line 5): set the {room = living room} to {level = 50}`,
      `unknown: "set the front to 20"`,
    ])
  })
}

test "nicknames pass only to the blank that lists theirs" with scenarios {
  file = [
    `{other_room = hall} = lobby`,
    `{room} = hall | living room`,
    `{other_room} = {room}`,
    `{room = living room} = lounge`,
    `{Room=Living Room} = den | lounge | living room`,
    `copy: make the {room} like the {other_room}`,
  ]
  requests = [
    "make the living room like the den",
    "make the lounge like the lobby",
    "make the lobby like the lounge",
  ]
  with_tool(() => {
    expect run_on(file, "match book", requests) == printed(3, [
      `understood: "make the living room like the den"`,
      `  copy (line 6): make the {room = living room} like the {other_room = living room (den)}`,
      `understood: "make the lounge like the lobby"`,
      `  copy (line 6): make the {room = living room (lounge)} like the {other_room = hall (lobby)}`,
      `unknown: "make the lobby like the lounge"`,
    ])
  })
}

test "a reading shows the presets that it used, and what's said wins over them" with scenarios {
  file = [
    `{room} = bedroom | hall`,
    `{level} = 0..100`,
    `{time} = 7:30 | 8:00`,
    `room_level {room = bedroom} {level = 10}: bedtime [in the {room}]`,
    `alarm {time=7:30} priority 1: wake me [at {time}]`,
  ]
  requests = ["bedtime", "bedtime in the hall", "wake me", "wake me at 8:00"]
  with_tool(() => {
    expect run_on(file, "match book", requests) == printed(0, [
      `understood: "bedtime"`,
      `  room_level {room = bedroom} {level = 10} (line 4): bedtime`,
      `understood: "bedtime in the hall"`,
      `  room_level {level = 10} (line 4): bedtime in the {room = hall}`,
      `understood: "wake me"`,
      `  alarm {time = 7:30} (line 5, priority 1): wake me`,
      `understood: "wake me at 8:00"`,
      `  alarm (line 5, priority 1): wake me at {time = 8:00}`,
    ])
  })
}

pub const wakeful: [Str] = [
  "wake = hey house | computer",
  `{room} = kitchen | hall`,
  `room_on: turn on the {room} light`,
]

test "the example file has wake words" with scenarios {
  said = each("hey house", "computer")
  with_tool(() => {
    expect run_command("match home '{said}, turn on the hall light'") == printed(0, [
      "understood: \"{said} turn on the hall light\"",
      `  room_on (line 9): turn on the {room = hall} light`,
    ])
  })
}

test "a wake word is quoted with the request, and left out of the reading" with scenarios {
  with_tool(() => {
    expect run_on(wakeful, "match book 'Hey house,' 'turn on the hall light.'") == printed(0, [
      `understood: "hey house turn on the hall light"`,
      `  room_on (line 3): turn on the {room = hall} light`,
    ])
  })
}

test "each line of input may have a wake word, before nicknames and presets too" with scenarios {
  file = [
    `{room} = bedroom | living room`,
    `{room = living room} = lounge`,
    `{level} = 0..100`,
    `WAKE=Hey House`,
    `room_level: set the {room} to {level}`,
    `room_level {room = bedroom} {level = 10}: bedtime [in the {room}]`,
    `wake: good morning`,
    `wake = computer | hey house # the one in the kitchen`,
  ]
  requests = [
    "Computer, set the lounge to 40",
    "set the bedroom to 5",
    "hey house bedtime",
    "Hey house! Good morning!",
  ]
  with_tool(() => {
    expect run_on(file, "match book", requests) == printed(0, [
      `understood: "computer set the lounge to 40"`,
      `  room_level (line 5): set the {room = living room (lounge)} to {level = 40}`,
      `understood: "set the bedroom to 5"`,
      `  room_level (line 5): set the {room = bedroom} to {level = 5}`,
      `understood: "hey house bedtime"`,
      `  room_level {room = bedroom} {level = 10} (line 6): bedtime`,
      `understood: "hey house good morning"`,
      `  wake (line 7): good morning`,
    ])
  })
}

test "just one whole wake word is passed over, at the start" with scenarios {
  requests = [
    "hey house",
    "hey turn on the hall light",
    "hey house computer turn on the hall light",
    "turn on the hall light, computer",
    "computer turn on the attic light",
  ]
  with_tool(() => {
    expect run_on(wakeful, "match book", requests) == printed(3, [
      `unknown: "hey house"`,
      `unknown: "hey turn on the hall light"`,
      `unknown: "hey house computer turn on the hall light"`,
      `unknown: "turn on the hall light computer"`,
      `unknown: "computer turn on the attic light"`,
    ])
  })
}

test "tied and outranked readings leave out the wake word too" with scenarios {
  file = [
    `wake = computer`,
    `{room} = hall | reading`,
    `{lamp} = reading light`,
    `dim_room: turn the {room} light down`,
    `dim_lamp: turn the {lamp} down`,
    `room_on: turn on the {room} light`,
    `lamp_on priority 1: turn on the {lamp}`,
  ]
  requests = ["computer turn the reading light down", "computer turn on the reading light"]
  with_tool(() => {
    expect run_on(file, "match book", requests) == printed(1, [
      `ambiguous: "computer turn the reading light down"`,
      `  dim_room (line 4): turn the {room = reading} light down`,
      `  dim_lamp (line 5): turn the {lamp = reading light} down`,
      `understood: "computer turn on the reading light"`,
      `  lamp_on (line 7, priority 1): turn on the {lamp = reading light}`,
      `  outranked: room_on (line 6): turn on the {room = reading} light`,
    ])
  })
}

fn expect_answer_as_in(book: model.Book, request: [Text]) {
  top = book.top_priority(request)
  var best = List<Text>(), outranked = List<Text>()
  for phrase in book.phrases {
    for line in phrase.explanations(request) {
      if phrase.priority == top {
        best.push("  {line}")
      } else {
        outranked.push("  outranked: {line}")
      }
    }
  }

  result = run_on([book.file], "match book {request.join(" ")}")
  lines = result.stdout.lines().map(line => copy line)
  if book.meanings(request).size > 1 {
    expect result.exit_code == 1 and lines[0] == "ambiguous: \"{request.join(" ")}\""
    expect lines[1..].sorted() == (best + outranked).sorted()
  } else {
    expect result.exit_code == 0 and lines[0] == "understood: \"{request.join(" ")}\""
    expect best.has(lines[1]) and lines[2..].sorted() == outranked.sorted()
  }
}

test "match prints the model's readings, with each name marked" (seed: u32) with scenarios {
  book = model.random_book(seed)
  with_tool(() => {
    for phrase in book.phrases {
      longest =
        phrase.sayings.max_by(saying => saying.words.size) else panic("a phrase says something")
      expect_answer_as_in(book, longest.words)
      expect_answer_as_in(book, phrase.sayings[Int(seed) % phrase.sayings.size].words)
    }
  })
}
