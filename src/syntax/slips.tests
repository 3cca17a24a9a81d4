// Beside each kind of slip are texts that only look like it, which have to be accepted.
import server/scenarios
import ../main { printed, refused, run_on, with_tool }
import ../outcomes { accepts }
import ../phrases
import ../problem { BadLine }
import ./places {
  expect_advice, in_comment, in_list, in_nickname, in_patterns, in_wake_word, texts_of,
}

fn has_digits_around(chars: [Char], at: Int) -> Bool {
  chars.get(at - 1) is some('0'..='9') and chars.get(at + 1) is some('0'..='9')
}

test "a pattern may have a colon just where it's between two digits" {
  place = each(in_patterns)
  for text in texts_of([":", "0", "9", "x", " ", "\""], 4) {
    chars = text.char_list()
    var advice: Str? = none
    for at, c in chars {
      if c == ':' and not has_digits_around(chars, at) { advice = "as in `7:30`" }
    }

    expect_advice(place, text, advice)
  }
}

test "a pattern can't have the word priority directly before a whole number" {
  place = each(in_patterns)
  for word in ["priority", "PRIORITY", "“Priority”", "prio\u{ad}rity"] {
    for gap in [" ", "\t ", "\u{a0}", " ! "] {
      for number in ["0", "2", "-2", "+2", "02", "2.", "2 x", "\"2\"", "99999999999999999999"] {
        expect_advice(place, word + gap + number, "write `priority (2)`")
      }

      for other in ["", "(2)", "[2]", `{a}`, "| 2", "x 2", "2nd", "2.5", "2:30", "-", "--2"] {
        expect_advice(place, word + gap + other, none)
      }
    }
  }

  expect_advice(place, each("(priority) 2", "priority2", "top-priority 2", "2 priority"), none)
}

test "only a pattern is refused for a colon or a priority" {
  place = each(in_list, in_nickname, in_wake_word, in_comment)
  expect_advice(place, each("priority 2", "priority 2: x", "x: y", "7:"), none)
}

const priority_advice =
  "a priority goes before the colon, as in `on priority 2:`: for those words, write `priority (2)`"

const colon_advice =
  "a pattern's `:` needs a digit on each side, as in `7:30`: drop it, or give each phrase a line"

test "a misplaced priority, or a second phrase on a line, is refused" with scenarios {
  misplaced = each("a: lights on Priority 2", "a: priority 2: lights on")
  with_tool(() => {
    expect run_on(["b: lights on", misplaced], "check book") == refused("book:2: {priority_advice}")
    two_in_one = ["sleep: lights off", "", "on: lights on; off: lights off"]
    expect run_on(two_in_one, "match book lights off") == refused("book:3: {colon_advice}")
  })
}

// A plain model of the comma or semicolon at this position, which goes by characters.
fn joins_alternatives(line: [Char], at: Int) -> Bool {
  depth = line[..at].count(c => c is '(' | '[') - line[..at].count(c => c is ')' | ']')
  if depth == 0 and line[0] != '<' { return false }

  next = line[at..].first_where(c => c is not (' ' | ',' | ';' | '"'))
  if next is none or next is some('|' | ')' | ']') { return false }

  var start = at, end = at
  while line[start - 1] is not (' ' | '%') { start -= 1 }
  while end < line.size and line[end] is not (' ' | '%' | '|' | ')' | ']') { end += 1 }
  while end > at and line[end - 1] is ',' | ';' | '"' { end -= 1 }
  not (line[at] == ','
    and has_digits_around(line, at)
    and line[start..end].count(c => c == ',') == 1)
}

test "in brackets or a part, a comma has to end an alternative or be alone in a number" {
  place = each(
    "go: go (x@) x",
    "go: [x@] go",
    "go: go ((x) x@|x)",
    "<unused> = x@",
    "<unused> = [x@] x",
    "go: x@",
    "go: [(x)] x@ (x)",
  )
  for text in texts_of([",", ";", "1", "1,1", " ", "\"", "%", " | x", " [x] "], 4) {
    line = place.replace("@", text).char_list()
    var advice: Str? = none
    for at, c in line {
      if c is ',' | ';' and joins_alternatives(line, at) { advice = "put `|` between" }
    }

    expect_advice(place, text, advice)
  }
}

test "a comma doesn't end an alternative before a word, a blank or a bracket" {
  text =
    each(`x, {a}`, `{a}, x`, "x, (y)", "(x), (y)", "x,y", "x ,y", ", x", "x\u{37e} y", "1, 000")
  expect_advice(each("go: go [@]", "<unused> = @"), text, "put `|` between")
  expect_advice(each("go: @", in_comment), text, none)
}

const comma_advice =
  "put `|` between alternatives: a comma or a semicolon in brackets or a part can only end one"

test "a comma between alternatives is refused, and doesn't join them" with scenarios {
  with_tool(() => {
    expect run_on(["b: turn on", "a: (turn, switch) on"], "check book")
      == refused("book:2: {comma_advice}")
    expect run_on(["b: turn on", "a: <turn> on", "<turn> = turn, switch"], "check book")
      == refused("book:3: {comma_advice}")
  })
}

test "names can't be listed with commas or semicolons" {
  list = each("kitchen,hall", "kitchen; hall", `"kitchen," "hall"`, "kitchen |,hall", "1;2")
  expect phrases.parse("\{a} = {list}") fails BadLine { line: 1, problem: :comma_between_names }
}

test "however two names are set apart, the file is refused or has each of them" {
  (first, second) = (each("hall", "room 1"), each("den", "back 2"))
  between =
    each("", " ", "\"") + each(",", ";", "|") + each("", " ", "\"", "|", " |", ",", "\u{a0}")
  file = "go: go \{room}\n\{room} = {first}{between}{second}"
  _ = phrases.parse(file) catch bad {
    expect bad is BadLine { line: 2, problem: :comma_between_names | :no_words }
    return
  }

  expect accepts(file, "go {first}") and accepts(file, "go {second}")
}

test "a name may have one comma inside a number, and any punctuation at its end" {
  file = "go: go \{a}\n\{a} = 1,000 | 20,5 degrees, | hall;"
  expect accepts(file, "go {each("1,000", "20,5 degrees", "hall")}")
  expect phrases.parse(`{a} = 10,20,30`) fails BadLine { line: 1, problem: :comma_between_names }
}

test "what only looks like a slip is accepted, and a request may hold anything" with scenarios {
  file = [
    `{shop} = bakery | corner shop # and so on..., see: priority 2`,
    `{shop = corner shop} = 7-11`,
    `{level} = -5 | 0..100`,
    `<warmth> = 2,700 | 4,000`,
    `night: good night, house`,
    `alarm priority 1: [please,] wake me at 7:30`,
    `urgent: make it priority (2)`,
    `rank: give it priority {level}`,
    `white: set the white to <warmth>`,
    `route: light the way to the {shop}`,
    `door: unlock flat 3-12`,
  ]
  requests = [
    "Good night... house…",
    "Please, wake me at 7:30",
    "make it: priority 2",
    "give it priority -5",
    "set the white to 2,700",
    "light the way to the 7-11",
    "unlock flat 3-12",
  ]
  with_tool(() => {
    expect run_on(file, "match book", requests) == printed(0, [
      `understood: "good night house"`,
      `  night (line 5): good night house`,
      `understood: "please wake me at 7:30"`,
      `  alarm (line 6, priority 1): please wake me at 7:30`,
      `understood: "make it priority 2"`,
      `  urgent (line 7): make it priority 2`,
      `understood: "give it priority -5"`,
      `  rank (line 8): give it priority {level = -5}`,
      `understood: "set the white to 2,700"`,
      `  white (line 9): set the white to 2,700`,
      `understood: "light the way to the 7-11"`,
      `  route (line 10): light the way to the {shop = corner shop (7-11)}`,
      `understood: "unlock flat 3-12"`,
      `  door (line 11): unlock flat 3-12`,
    ])
  })
}
