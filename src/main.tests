// The helpers run the real main on a simulated machine, for the tests here and in other files. The
// tests here are of what main reads: the command line, standard input, and a file that's refused.
import random
import system
import server/scenarios { CommandResult, run_command, write_file }

pub const home: Str = embed "../examples/home.phrases"

pub fn with_tool(scene: fn()) {
  scenarios.run(main, autostart: false, files: [("home", home)], scene)
}

// Runs a command on a file of these lines, which is called book. The requests are its input. Only
// bytes that aren't UTF-8, or another name for the file, need `write_file`.
pub fn run_on(lines: [Str], command: Str, requests: [Str] = []) -> CommandResult {
  write_file("book", lines.join("\n"))
  run_command(command, input: requests.join("\n"))
}

pub fn printed(exit_code: u8, lines: [Str]) -> CommandResult {
  CommandResult { exit_code, stdout: lines.join("\n") + "\n" }
}

pub fn refused(message: Str) -> CommandResult {
  CommandResult { exit_code: 2, stderr: "phrases: {message}\n" }
}

test "a request's word can look like an option only after --" with scenarios {
  with_tool(() => {
    expect run_command("match home set -x") == refused("unknown option -x (see --help)")
    expect run_command(each("match home -- set -x", "match -- home set -x"))
      == printed(3, [`unknown: "set -x"`])
  })
}

test "after --, even --help is a word of the request" with scenarios {
  with_tool(() => {
    expect run_on(["play: play -x [--help]"], "match book -- play -x --help")
      == printed(0, [`understood: "play -x --help"`, `  play (line 1): play -x --help`])
  })
}

test "-h or --help among a request's words prints the usage of match" with scenarios {
  with_tool(() => {
    expect run_command(each("match --help", "match home -h", "match home set --help"))
      == printed(0, [
        "usage: phrases match FILE [WORDS...]",
        "explain a request, or each line of standard input",
        "  -h, --help",
      ])
  })
}

test "with no words, each line of the input is a request" with scenarios {
  with_tool(() => {
    expect run_command("match home", input: "sing\u{1b}[2j\n\n \t\nset hall to half\n")
      == printed(3, [
        "unknown: \"sing\u{fffd}[2j\"",
        `understood: "set hall to half"`,
        `  room_level (line 11): set {room = hall} to {level = 50 (half)}`,
      ])
    expect run_command("match home", input: "") == CommandResult {}
    expect run_command("match home", input: [0xff]) == printed(3, ["unknown: \"\u{fffd}\""])
  })
}

test "after several requests, the exit code is the highest, in any order" with scenarios {
  requests: List<(Text, u8)> = [
    ("set hall to half", 0),
    ("turn the reading light down", 1),
    ("sing", 3),
  ]
  typed = [requests[each(0..3)], requests[each(0..3)], requests[each(0..3)]]
  with_tool(() => {
    input = typed.map(request => request.0).join("\n")
    expect run_command("match home", input: input).exit_code
      == typed.map(request => request.1).max()
  })
}

test "a line that isn't UTF-8 is answered, and so are those after it" with scenarios {
  on = [`understood: "lights on"`, `  on (line 1): lights on`]
  with_tool(() => {
    write_file("book", "on: lights on")
    expect run_command("match book", input: concat(["lights on\ncaf", [0xe9], " on\nlights on\n"]))
      == printed(3, on[..] + ["unknown: \"caf\u{fffd} on\""] + on)
  })
}

// A request is some words and some odd bytes: stray, cut short, overlong, a surrogate, or valid.
fn random_request(edit rng: random.Rng) -> List<u8> {
  odd: List<List<u8>> = [
    [],
    [0xe9],
    [0x80],
    [0xff, 0xfe],
    [0xe2, 0x82],
    [0xf0, 0x9f, 0x98],
    [0xc0, 0xaf],
    [0xed, 0xa0, 0x80],
    copy "é".bytes,
    copy "\u{200b}".bytes,
    copy "\u{fffd}".bytes,
  ]
  (first, second) = (odd[rng.below(odd.size)], odd[rng.below(odd.size)])
  if rng.chance(0.5) {
    concat(["caf", first, " on", second])
  } else {
    concat([first, second, "go"])
  }
}

test "each line is answered as its bytes are on the command line" (seed: u32) with scenarios {
  var rng = random.new(seed)
  requests = List.filled_by(8, _ => random_request(edit rng))
  with_tool(() => {
    write_file("book", "a: go | café on\nb: go\nc: caf\u{fffd} on | \u{fffd}go")
    answers = requests.map(bytes => run_command("match book '{system.decode_file_name(bytes)}'"))
    expect answers.all(answer => answer.stderr.is_empty())
    expect run_command("match book", input: requests.join("\n")) == CommandResult {
      exit_code: answers.map(answer => answer.exit_code).max() else 0,
      stdout: answers.map(answer => answer.stdout).join(""),
    }
  })
}

test "a file that's missing or wrong is refused" with scenarios {
  with_tool(() => {
    expect run_command("match absent hello") == refused("absent: no such file or folder")
    expect run_on(["greet: hello", "<very> = very [<very>]"], "match book hello")
      == refused("book:2: <very> refers to itself: <very> -> <very>")
    expect run_command("").exit_code == 2
  })
}

test "a file that isn't UTF-8 is refused" with scenarios {
  with_tool(() => {
    write_file("book", concat(["on: caf", [0xe9], " on"]))
    result = run_command(each("check book", "match book"), input: "sing")
    expect result.exit_code == 2 and result.stdout.is_empty() and result.stderr.contains("UTF-8")
  })
}

test "a loop through two parts refuses the file, though no phrase uses it" with scenarios {
  file = ["on: lights on", "<ask> = please [<more>]", "<more> = really <ask>"]
  with_tool(() => {
    expect run_on(file, "check book")
      == refused("book:2: <ask> refers to itself: <ask> -> <more> -> <ask>")
  })
}

test "a nickname for a name that isn't listed is refused, though it's unused" with scenarios {
  file = [`{room} = hall | kitchen`, `{room = attic} = loft`, `all_off: good night`]
  with_tool(() => {
    expect run_on(file, "check book")
      == refused(`book:2: "attic" isn't a name on the list of {room}`)
  })
}

test "a preset can't be a nickname" with scenarios {
  file = [
    `{room} = hall | living room`,
    `{room = living room} = lounge`,
    `room_off {room = lounge}: movie time`,
  ]
  with_tool(() => {
    expect run_on(file, "match book movie time")
      == refused(`book:3: "lounge" isn't a name on the list of {room}`)
  })
}

test "a bad wake word refuses the file" with scenarios {
  with_tool(() => {
    expect run_on(["all_off: lights off", "wake = [hey] house"], "match book lights off")
      == refused("book:2: a wake word is plain words, with no brackets, range, part or blank")
    expect run_on(["all_off: lights off", "", "wake = computer |"], "check book")
      == refused("book:3: a wake word is empty: write one as in `wake = hey house | computer`")
  })
}
