// What `check` prints, and its exit code.
import server/scenarios { run_command }
import ./main { home, printed, run_on, with_tool }
import ./match_command { wakeful }
import ./model

test "check prints each collision, and fails if one is ambiguous" with scenarios {
  with_tool(() => {
    expect run_command("check home") == printed(1, [
      `settled: "turn on the reading light"`,
      `  room_on (line 9): turn on the {room = reading} light`,
      `  lamp_on (line 14, priority 1): turn on the {lamp = reading light}`,
      `  lamp_on (line 14) has a higher priority`,
      "",
      `ambiguous: "turn the reading light down"`,
      `  dim_room (line 12): turn the {room = reading} light down`,
      `  dim_lamp (line 13): turn the {lamp = reading light} down`,
      "",
      `7 phrases, 2 collisions: 1 ambiguous, 1 settled`,
    ])
  })
}

test "check passes once nothing is ambiguous" with scenarios {
  with_tool(() => {
    result = run_on([home.replace("dim_lamp:", "dim_lamp priority 1:")], "check book")
    expect result.exit_code == 0 and result.stdout.ends_with("0 ambiguous, 2 settled\n")
    expect run_on(["on: lights on"], "check book") == printed(0, ["1 phrase, no collisions"])
  })
}

test "a settled collision names the phrase that wins, even if that's a third one" with scenarios {
  file = ["low: go", "top priority 2: go", "middle priority 1: go"]
  with_tool(() => {
    expect run_on(file, "check book") == printed(0, [
      `settled: "go"`,
      `  low (line 1): go`,
      `  top (line 2, priority 2): go`,
      `  top (line 2) has a higher priority`,
      "",
      `settled: "go"`,
      `  low (line 1): go`,
      `  middle (line 3, priority 1): go`,
      `  top (line 2) has a higher priority`,
      "",
      `settled: "go"`,
      `  top (line 2, priority 2): go`,
      `  middle (line 3, priority 1): go`,
      `  top (line 2) has a higher priority`,
      "",
      `3 phrases, 3 collisions: 0 ambiguous, 3 settled`,
    ])
  })
}

test "an ambiguous sentence is shown, though a shorter one is settled" with scenarios {
  file = ["a: lights [down [low]]", "b: lights [down] [low]", "c priority 1: lights"]
  with_tool(() => {
    expect run_on(file, "check book") == printed(1, [
      `ambiguous: "lights down"`,
      `  a (line 1): lights down`,
      `  b (line 2): lights down`,
      "",
      `settled: "lights"`,
      `  a (line 1): lights`,
      `  c (line 3, priority 1): lights`,
      `  c (line 3) has a higher priority`,
      "",
      `settled: "lights"`,
      `  b (line 2): lights`,
      `  c (line 3, priority 1): lights`,
      `  c (line 3) has a higher priority`,
      "",
      `3 phrases, 3 collisions: 1 ambiguous, 2 settled`,
    ])
  })
}

test "alternatives that begin alike keep their own endings" with scenarios {
  file = [
    `{room} = big hall`,
    `{lamp} = big lamp`,
    `a: {room} on | {lamp} off | [the] fan up | [the] blind down`,
    `b: big lamp on | big hall off | the fan down | blind up`,
    `c: big lamp off`,
  ]
  with_tool(() => {
    expect run_on(file, "check book") == printed(1, [
      `ambiguous: "big lamp off"`,
      `  a (line 3): {lamp = big lamp} off`,
      `  c (line 5): big lamp off`,
      "",
      `3 phrases, 1 collision: 1 ambiguous, 0 settled`,
    ])
  })
}

test "check finds a collision that only a nickname allows, or makes shortest" with scenarios {
  file = [
    `{room} = living room | hall`,
    `{room = living room} = lounge`,
    each(`{scene} = movie | lounge`, `{scene} = movie | lounge | living room`),
    `room_on: light the {room}`,
    `scene: light the {scene} [mode]`,
  ]
  with_tool(() => {
    expect run_on(file, "check book") == printed(1, [
      `ambiguous: "light the lounge"`,
      `  room_on (line 4): light the {room = living room (lounge)}`,
      `  scene (line 5): light the {scene = lounge}`,
      "",
      `2 phrases, 1 collision: 1 ambiguous, 0 settled`,
    ])
  })
}

test "a name said as itself doesn't win over a nickname" with scenarios {
  file = [`{room} = den | hall`, `{room = hall} = den`, `on: light the {room}`]
  answer = [
    `ambiguous: "light the den"`,
    `  on (line 3): light the {room = den}`,
    `  on (line 3): light the {room = hall (den)}`,
  ]
  with_tool(() => {
    expect run_on(file, "match book light the den") == printed(1, answer)
    expect run_on(file, "check book")
      == printed(1, answer + ["", "1 phrase, 1 collision: 1 ambiguous, 0 settled"])
  })
}

test "readings agree whether a name was said, nicknamed or preset" with scenarios {
  file = [
    `{room} = hall | all`,
    `{lamp} = desk lamp | floor lamp`,
    `{lamp = desk lamp} = desk`,
    `room_off: {room} lights off`,
    `room_off {room = all}: all lights off | good night`,
    `lamp_on: turn on the {lamp} [lamp]`,
  ]
  with_tool(() => {
    expect run_on(file, "check book") == printed(0, ["3 phrases, no collisions"])
    expect run_on(file, "match book", ["all lights off", "turn on the desk lamp"]).exit_code == 0
  })
}

test "a preset collides with another name for its blank" with scenarios {
  file = [
    `{room} = hall | kitchen`,
    `room_on {room = hall}: lights on [in the {room}]`,
    `room_on {room = hall}: lights on [in the (hall | kitchen)]`,
    `room_off {room = hall}: good night`,
    `room_off {room = kitchen} priority 1: good night`,
  ]
  with_tool(() => {
    expect run_on(file, "check book") == printed(1, [
      `ambiguous: "lights on in the kitchen"`,
      `  room_on (line 2): lights on in the {room = kitchen}`,
      `  room_on {room = hall} (line 3): lights on in the kitchen`,
      "",
      `settled: "good night"`,
      `  room_off {room = hall} (line 4): good night`,
      `  room_off {room = kitchen} (line 5, priority 1): good night`,
      `  room_off (line 5) has a higher priority`,
      "",
      `4 phrases, 2 collisions: 1 ambiguous, 1 settled`,
    ])
  })
}

test "a wake line isn't counted as a phrase" with scenarios {
  with_tool(() => {
    expect run_on(wakeful, "check book") == printed(0, ["1 phrase, no collisions"])
  })
}

test "check shows a request that a wake word makes ambiguous, as match does" with scenarios {
  file = ["wake = computer", "sleep: computer off", "all_off: off"]
  answer = [
    `ambiguous: "computer off"`,
    `  sleep (line 2): computer off`,
    `  all_off (line 3): off`,
  ]
  with_tool(() => {
    expect run_on(file, "match book computer off") == printed(1, answer)
    expect run_on(file, "check book")
      == printed(1, answer + ["", "2 phrases, 1 collision: 1 ambiguous, 0 settled"])
  })
}

test "check shows the collisions of a wake word that begins another, or a phrase" with scenarios {
  file = [
    "wake = hey | hey house",
    "all_on: house lights",
    "here_on: lights",
    "sleep priority 1: hey off",
    "all_off: off",
  ]
  with_tool(() => {
    expect run_on(file, "check book") == printed(1, [
      `ambiguous: "hey house lights"`,
      `  all_on (line 2): house lights`,
      `  here_on (line 3): lights`,
      "",
      `settled: "hey off"`,
      `  sleep (line 4, priority 1): hey off`,
      `  all_off (line 5): off`,
      `  sleep (line 4) has a higher priority`,
      "",
      `4 phrases, 2 collisions: 1 ambiguous, 1 settled`,
    ])
  })
}

// Returns whether the collision is ambiguous.
fn expect_collision_of(book: model.Book, a: model.Taught, b: model.Taught, lines: [Str]) -> Bool {
  (label, some(quoted)) = lines[0].cut_text(": ") else panic("a collision begins with its sentence")
  sentence = quoted.trim_chars("\"").words().map(word => copy word)
  expect a.explanations(sentence).any(line => lines[1] == "  {line}")
  expect b.explanations(sentence).any(line => lines[2] == "  {line}")

  top = book.top_priority(sentence)
  if top == min(a.priority, b.priority) {
    expect label == "ambiguous" and lines.size == 3
    return true
  }

  expect label == "settled" and lines.size == 4
  expect book.phrases.any(winner => {
    winner.priority == top
      and not winner.explanations(sentence).is_empty()
      and lines[3] == "  {winner.action} (line {winner.line}) has a higher priority"
  })

  false
}

test "check prints each of the model's collisions, and counts them" (seed: u32) with scenarios {
  book = model.random_book(seed)
  with_tool(() => {
    result = run_on([book.file], "check book")
    var blocks = result.stdout.split_text("\n\n").list(), total = 0, ambiguous = 0
    for index, a in book.phrases {
      for b in book.phrases[index..] {
        if model.colliding_sentences(a, b).is_empty() { continue }
        total += 1
        if expect_collision_of(book, a, b, blocks.remove(0).lines()) { ambiguous += 1 }
      }
    }

    noun = if total == 1 { "collision" } else { "collisions" }
    counts = "{total} {noun}: {ambiguous} ambiguous, {total - ambiguous} settled"
    expect blocks == ["6 phrases, {if total == 0 { "no collisions" } else { counts }}\n"]
    expect result.exit_code == if ambiguous > 0 { 1 } else { 0 }
  })
}
