import random
import server/scenarios { run_command }
import ../main { home, printed, refused, run_on, with_tool }
import ../model
import ../outcomes { complaint, outcome }
import ../phrases

pub const line_endings: List<Text> = ["\r\n", "\n", "\r", "\u{b}", "\u{85}", "\u{2028}", "\u{2029}"]

test "a file says the same, on the same lines, however each of them ends" (seed: u32) {
  lines = "# Mine\n \n{model.random_book(seed).file}".lines().map(line => copy line)
  var rng = random.new(seed)
  mixed = lines.map(line => line + line_endings[rng.below(line_endings.size)]).join("")
  expect phrases.parse(mixed) == phrases.parse(lines.join("\n"))
}

test "a file whose lines end with CR alone is checked like any other" with scenarios {
  with_tool(() => {
    expect run_on([home.replace("\n", "\r")], "check book") == run_command("check home")
  })
}

// A plain model of comments, which goes by characters where the program goes by words.
fn before_comment(line: Str) -> Text {
  chars = line.char_list()
  var kept = ""
  for at, c in chars {
    if c == '#' {
      if kept.is_blank() { break }
      if chars[at - 1].is_space() and (at + 1 == chars.size or chars[at + 1].is_space()) { break }
    }

    kept.push_char(c)
  }

  kept
}

test "wherever a # stands, it's in a comment, before a digit, or refused at its line" {
  line = each(
    "go priority 1: [a] <b>",
    `go {c = d}: a`,
    `{c} = d | 1..2`,
    "<e> = (f|g)",
    `{c = d} = h`,
    "wake = i | j",
    "",
  )
  hash = each("#", " #", "\u{a0}#", "#2#", "# #")
  for after in ["", " ", "\t", "#", "0", "9", "/", ":", "x", "٢", "²", " 2"] {
    for at in 0..=line.size {
      marked = line[..at] + hash + after + line[at..]
      kept = before_comment(marked)
      file = "<b> = b\n{marked}"
      if kept.split('#').list()[1..].any(rest => rest.get(0) is not some('0'..='9')) {
        expect complaint(file).starts_with("2: write a comment as")
      } else {
        expect not complaint(file).contains("comment")
        expect outcome(file) == outcome("<b> = b\n{kept}")
      }
    }
  }
}

const comment_advice =
  "write a comment as ` # note`, with both spaces: any other `#` needs a digit, as in `lamp #2`"

test "a note whose # doesn't stand alone is refused, and not taken for words" with scenarios {
  in_list = [
    `{room} = kitchen | hall #upstairs`,
    `room_on: turn on the {room} light`,
    `lamp_on: turn on the hall light`,
  ]
  in_phrase = ["#evening", "all_off: lights off", "sleep: lights off ## bedtime"]
  in_unused_part = ["all_off: lights off", "<unused> = good night# bedtime"]
  with_tool(() => {
    expect run_on(in_list, "check book") == refused("book:1: {comment_advice}")
    expect run_on(in_phrase, "check book") == refused("book:3: {comment_advice}")
    expect run_on(in_unused_part, "match book lights off") == refused("book:2: {comment_advice}")
  })
}

test "a # may be before a digit, in a comment or in a request" with scenarios {
  file = [
    `#lamps ## all of them`,
    `{lamp} = lamp #2 | lamp#3 # by the #bed, see c#`,
    `lamp_on: turn on {lamp} #`,
  ]
  requests = ["turn on lamp #2", "turn on lamp#3", "turn on lamp #2 #now"]
  with_tool(() => {
    expect run_on(file, "match book", requests) == printed(3, [
      `understood: "turn on lamp #2"`,
      `  lamp_on (line 3): turn on {lamp = lamp #2}`,
      `understood: "turn on lamp#3"`,
      `  lamp_on (line 3): turn on {lamp = lamp#3}`,
      `unknown: "turn on lamp #2 #now"`,
    ])
  })
}
