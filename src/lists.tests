import unicode
import ./outcomes { accepts, complaint }
import ./phrases
import ./problem { BadLine }

test "a blank lists names, ranges and the names of other blanks" {
  file = "go: go \{place}\n\{place} = \{room} | 8..10 | Back Garden\n\{room} = living room"
  expect accepts(file, "go {each("living room", "8", "9", "10", "back garden")}")
  expect not accepts(file, "go {each("", "living", "7", "11", "8..10", "living garden")}")
}

test "a blank's list has nothing else" {
  expect phrases.parse(
    "\{a} = {each("[the] hall", "<b>", "big \{b}", "room 1..3")}"
  ) fails BadLine { line: 1, problem: :bad_name }

  expect phrases.parse("\{a} = {each("", "x |", "x || y")}") fails BadLine {
    line: 1,
    problem: :no_words,
  }

  expect phrases.parse(`{a} = kitchen, hall`) fails BadLine {
    line: 1,
    problem: :comma_between_names,
  }

  expect complaint("\{a} = \{b}") == "1: \{b} isn't defined"
  expect complaint("<a> = x\non: \{a}") == "2: \{a} isn't defined"
}

// The names with which these words fill `{a}`.
fn names_for(lines: [Str], said: Str) -> List<Text> {
  ways = phrases.parse("go: \{a}\n{lines.join("\n")}")[0].pattern.ways_to_match(words.split(said))
  ways.map(fillings => fillings[0].name.join(" ")).sorted()
}

test "a nickname's name is written on the list, in a range, or through another blank" {
  name = each("living room", "7:30", "50", "hall", "lamp #2", "5 %", "= =")
  lists = [`{a} = Living Room | 7:30 | 0..100 | {b} | lamp #2 | 5% | = =`, `{b} = hall`]
  heading = each("\{a = {name}} =", "\{A={name}}=", "\{ a  =  “{unicode.upper(name)}!” } =")
  expect names_for(
    ["{heading} My Spot, | there", lists[0], lists[1]],
    each("my spot", "there", name),
  ) == [name]
}

test "a name's nicknames add up, and a repeat or the name itself changes nothing" {
  lines = [`{a = hall} = lobby | hall | lobby`, `{a} = hall | den`, `{a = hall} = foyer | lobby`]
  expect names_for(lines, each("hall", "lobby", "foyer")) == ["hall"]
}

test "a blank takes the nicknames of those that it lists, and not the other way round" {
  lines = [`{c = hall} = lobby`, `{b = hall} = foyer`, `{b} = {c}`, `{c} = hall`]
  expect names_for(lines + [`{a} = {b}`], each("lobby", "foyer")) == ["hall"]
  expect names_for(lines + [`{a} = hall`], each("lobby", "foyer")).is_empty()
  expect names_for([`{a} = hall`, `{b} = {a}`, `{b = hall} = foyer`], "foyer").is_empty()
}

test "a nickname may stand for several names, and nicknames don't chain" {
  lines = [`{a} = hall | den`, `{a = hall} = den | in`, `{a = den} = snug | in`]
  expect names_for(lines, each("den", "in")) == ["den", "hall"]
  expect names_for(lines, "snug") == ["den"]
}

test "nicknames need a defined blank, and a name that's on its list" {
  lists = "\{a} = living room | 0..9\n\{b} = \{a} | hall\n\{a = living room} = lounge\n<c> = x\n"
  expect complaint(lists + `{c = x} = y`) == `5: {c} isn't defined`
  expect complaint(lists + `{a = ?} = y`) == "5: expected a name after `\{a =`"
  expect complaint(lists + `{b = lounge} = y`) == `5: "lounge" isn't a name on the list of {b}`
  expect phrases.parse(lists + `{a = 0..9} = y`) fails BadLine { line: 5, problem: :stray_dots }
  name = each("attic", "living", "lounge", "hall", "10", "05")
  expect complaint("{lists}\{a = {name}} = y") == "5: \"{name}\" isn't a name on the list of \{a}"
}

test "an empty or malformed nickname is refused at its line" {
  start = "\{a} = x\n<b> = y\n\{a = x} ="
  expect complaint("{start} {each("", "?", "y |", "| y", "y || z")}")
    == "3: a nickname has no words"
  malformed = each(
    "[the] y",
    "(y | z)",
    "y[s]",
    "y)",
    "<b>",
    `{a}`,
    `{a = x}`,
    `{`,
    "1..3",
    "y 1..3",
    "3..1",
    "1.. 3",
  )
  expect complaint("{start} z | {malformed}")
    == "3: a nickname is plain words, with no brackets, range, part or blank"
  expect phrases.parse("{start} {each("y, z", "y;z")}") fails BadLine {
    line: 3,
    problem: :comma_between_names,
  }
}

fn wake_words_of(lines: [Str]) -> List<Text> {
  [phrase] = phrases.parse(lines.join("\n")) else panic("the file has one phrase")
  phrase.wake_words.listed.map(said => said.join(" ")).sorted()
}

test "wake lines stand anywhere and add up, and a repeat changes nothing" {
  lines = ["wake = hey house | hey house", "go: go", "wake = computer | Hey House # again"]
  expect wake_words_of(lines) == ["computer", "hey house"]
  expect wake_words_of(["go: go"]).is_empty()
}

test "a wake line has any case and spacing, and its words are written as a nickname's are" {
  heading = each("wake = ", "WAKE=", "\t Wake\u{a0}=", "wake= ")
  expect wake_words_of(["{heading}“Hey  House!”, | CAFE\u{301} #2|1,000 | 7:30 | 5%", "go: go"])
    == ["1,000", "5 %", "7:30", "café #2", "hey house"]
}

test "an action, a part or a blank may still be called wake" {
  line = each("wake: a = b", "wake priority 1: a", `wake {wake = a}: <wake>`, `wake{wake=a}: b`)
  lines = [line, "<wake> = a", `{wake} = a`, `{wake = a} = b`]
  expect wake_words_of(lines).is_empty() and phrases.parse(lines.join("\n"))[0].action == "wake"
  expect phrases.parse(each("wake", "wake up = a", "wakes = a", "awake = a", "= a")) fails BadLine {
    line: 1,
    problem: :bad_heading,
  }
}

test "an empty or malformed wake word is refused at its line, even with no phrases" {
  start = "\{a} = x\n<b> = y\nwake ="
  expect complaint("{start} {each("", "?", "# y", "y |", "| y", "y || z")}")
    == "3: a wake word is empty: write one as in `wake = hey house | computer`"
  malformed =
    each("[hey] y", "(y | z)", "y[s]", "y)", "<b>", `{a}`, `{a = x}`, `{`, "1..3", "3..1", "1.. 3")
  expect complaint("{start} z | {malformed}")
    == "3: a wake word is plain words, with no brackets, range, part or blank"
  expect complaint("{start} {each("y, z", "y;z")}")
    == "3: a wake word can't have a comma or a semicolon inside it: put `|` between wake words"
}
