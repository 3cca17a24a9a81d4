// The invisible characters that README.md lists change nothing, in a file or a request.
import random
import unicode
import server/scenarios { run_command, write_file }
import ./main { home, printed, run_on, with_tool }
import ./model
import ./outcomes { outcome }
import ./syntax/source { line_endings }

test "each character on the list is ignored, and no other invisible one is" {
  plain = outcome("go: ab")
  for code in 0..0xe1000 {
    c = Char.of(u32(code)) else continue
    if code < 0x2100 or unicode.is_default_ignorable(c) {
      expect (outcome("go: a{c}b") == plain) == model.invisible.has(c)
    }
  }
}

test "invisible characters change no phrase, mistake or line number" (seed: u32) {
  last = each("go: CAFE\u{301} #2 # c#", "go: a #b", "go!: a", "go: a[b]", `{r} = 0.. 9`, "go: <b>")
  var rng = random.new(seed)
  lines = "#Mine\n\n{model.random_book(seed).file}\n{last}".lines().map(line => copy line)
  file = lines.map(line => line + line_endings[rng.below(line_endings.size)]).join("")
  expect outcome(model.with_invisible(edit rng, file)) == outcome(file)
}

test "an invisible character doesn't hide a collision" with scenarios {
  with_tool(() => {
    expect run_on(["all_off: lights off\u{200b}", "sleep: lights off"], "check book")
      == printed(1, [
        `ambiguous: "lights off"`,
        `  all_off (line 1): lights off`,
        `  sleep (line 2): lights off`,
        "",
        `2 phrases, 1 collision: 1 ambiguous, 0 settled`,
      ])
  })
}

test "invisible characters do no harm in a label, a range or a comment's mark" with scenarios {
  file = [
    "\u{200e}# pasted",
    "\u{feff}",
    "\{le\u{ad}vel} = 0.\u{200b}.100 #\u{2060} percent",
    "\u{202a}dim: set lamp #\u{200c}2 to \{level}\u{200f}%\u{202c}",
    "preset priority \u{2066}1\u{2069}: set lamp #2 to 5\u{200d}0 %",
  ]
  with_tool(() => {
    expect run_on(file, "check book") == printed(0, [
      `settled: "set lamp #2 to 50 %"`,
      `  dim (line 4): set lamp #2 to {level = 50} %`,
      `  preset (line 5, priority 1): set lamp #2 to 50 %`,
      `  preset (line 5) has a higher priority`,
      "",
      `2 phrases, 1 collision: 0 ambiguous, 1 settled`,
    ])
  })
}

test "invisible characters in a request are ignored, and never split a word" with scenarios {
  file = [`{room} = café | living room`, `room_on: light the {room}`]
  requests = [
    "\u{feff}Light the liv\u{ad}ing room.\u{200e}",
    "\u{200b}",
    "light the cafe\u{200b}\u{301}",
  ]
  with_tool(() => {
    expect run_on(file, "match book", requests) == printed(0, [
      `understood: "light the living room"`,
      `  room_on (line 2): light the {room = living room}`,
      `understood: "light the café"`,
      `  room_on (line 2): light the {room = café}`,
    ])
    expect run_on(file, "match book 'light the living\u{200b}room'")
      == printed(3, [`unknown: "light the livingroom"`])
  })
}

test "invisible characters change no answer to standard input" (seed: u32) with scenarios {
  input = "Set the living room to 50%.\r\n\r\n \nturn the reading light down\n\ncafe\u{301} #x\n"
  var rng = random.new(seed)
  with_tool(() => {
    file = model.with_invisible(edit rng, home)
    expect run_on([file], "match book", [model.with_invisible(edit rng, input)])
      == run_command("match home", input: input)
  })
}

test "an invisible character doesn't turn a negative number into an option" with scenarios {
  with_tool(() => {
    expect run_on(["chill: set -5"], "match book set -\u{200e}5")
      == printed(0, [`understood: "set -5"`, `  chill (line 1): set -5`])
  })
}

test "a negative number with an invisible character still fills a blank" with scenarios {
  file = [`{degrees} = -5 | 0..30`, `chill: set {degrees}`]
  with_tool(() => {
    expect run_on(file, "match book set -\u{200e}5")
      == printed(0, [`understood: "set -5"`, `  chill (line 2): set {degrees = -5}`])
  })
}

test "an invisible character changes nothing in an argument after the file" with scenarios {
  file = ["chill: [set] (hall | -5 [%] | -x)", "freeze: [set] (-5 | -.5)"]
  command = each("match book", "match book set", "match book -- set", "match -- book set")
  argument = each("", "hall", "-5", "-.5", "-5%", "-", "- 5", "-x", "--", "--help")
  with_tool(() => {
    plain = run_on(file, "{command} '{argument}'")
    for at in 0..=argument.size {
      for c in model.invisible {
        expect run_on(file, "{command} '{argument[..at]}{c}{argument[at..]}'") == plain
      }
    }
  })
}

test "a file's name keeps its invisible characters" with scenarios {
  name = each("ho\u{200b}me", "\u{200b}-x")
  with_tool(() => {
    write_file(name, "go: go")
    expect run_command("check {name}") == printed(0, ["1 phrase, no collisions"])
    expect run_command("match {name} go") == printed(0, [`understood: "go"`, `  go (line 1): go`])
  })
}
