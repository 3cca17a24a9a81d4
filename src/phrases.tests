import random
import unicode
import ./model
import ./outcomes { accepts, complaint, outcome }
import ./problem { BadLine }
import ./syntax/source { line_endings }
import ./words

test "a phrase has a line, an action and a priority" {
  phrases = parse("\u{feff}#Mine\r\n\r\nLights_On: on\r\nnight priority -2 : sleep # at ten\n")
  expect phrases.map(phrase => (phrase.line, phrase.action, phrase.priority))
    == [(3, "lights_on", 0), (4, "night", -2)]
  expect phrases[1].pattern == :word("sleep")
  expect parse("").is_empty()
}

test "optional words and alternatives nest" {
  file = "on: [Please], (turn|switch) on [the [big | small]] lamp #2 | let there be light!"
  expect accepts(file, each("turn on lamp #2", "please switch on the small lamp #2"))
  expect accepts(file, "let there be light")
  expect not accepts(file, each("turn on big lamp #2", "turn on lamp", "please let there be light"))
}

test "a label has letters of any script, digits, _ and -, in any case" {
  label = each("Night-Light_2", "ÉTEINS", "बत्ती")
  file = "{label} PRIORITY 3: < {label} > \{{label}}\n<{label}> = go\n\{ {label} } = up"
  [phrase] = parse(file) else panic("the file has one phrase")
  expect [phrase.action] == words.split(label) and phrase.labels == words.split(label)
  expect phrase.priority == 3 and accepts(file, "go up")
}

test "punctuation and a percent sign may touch a bracket, and a comma may end a part" {
  file = "set: <ask> “\{level}%”!\n<ask> = [please,] set,\n\{level} = 5"
  expect accepts(file, "please set 5%")
}

test "a bad heading is refused" {
  expect parse(each("lights on", ": on")) fails BadLine { line: 1, problem: :bad_heading }
  expect parse(each("lights on: on", "on rank 2: on")) fails BadLine {
    line: 1,
    problem: :spaced_action,
  }

  expect complaint("\non!: on") == "2: \"on!\" isn't a label: use letters, digits, _ and -"
  expect parse("on priority {each("high", "1.5", "9223372036854775808")}: on") fails BadLine {
    line: 1,
    problem: :bad_priority,
  }
}

test "brackets have to pair up, around whole words" {
  expect complaint("on: (a | b") == "1: expected `)`"
  expect complaint("on: a [b) c") == "1: expected `]`"
  expect complaint("on: a b]") == "1: unexpected `]`"
  expect parse(
    each("on: light[s]", "on: (bed | bath)room", "on: (bed | bath)(room | rooms)")
  ) fails BadLine { line: 1, problem: :bracket_inside_word }
}

test "punctuation can't join a bracket to a word" {
  pattern = each(`at {hour}:{minute}`, `at (7 | 8):30`, `dim to .{hour}`, `[please],turn on`)
  expect parse("go: {pattern}\n\{hour} = 1..9\n\{minute} = 10..59") fails BadLine {
    line: 1,
    problem: :bracket_inside_word,
  }
}

test "a pattern is accepted just when its brackets are around whole words of its sentence" {
  pieces = ["7", ":", "\"", "%", " ", "(x)", "[x]", `{x}`, "<x>"]
  chosen = List.filled_by(4, _ => pieces[each(0..pieces.size)])
  file = "go: go {chosen.join("")}\n\{x} = x\n<x> = x"
  sentence = "go {chosen.map(piece => if piece.has('x') { "x" } else { piece }).join("")}"
  if words.split(sentence).count(word => word == "x") < chosen.count(piece => piece.has('x')) {
    expect parse(file) fails BadLine { line: 1, problem: :bracket_inside_word }
  } else if chosen.count(piece => piece == ":") > chosen.join("").count("7:7") {
    expect parse(file) fails BadLine { line: 1, problem: :stray_colon }
  } else if chosen.count(piece => piece == `{x}`) > 1 {
    expect parse(file) fails BadLine { line: 1, problem: :filled_twice("x") }
  } else {
    expect accepts(file, sentence)
  }
}

test "a phrase needs words" {
  expect parse(
    each("on:", "on: ?", "on: a ()", "on: a []", "on: a (b |)", "on: | a")
  ) fails BadLine { line: 1, problem: :no_words }
  expect parse(each("on: [a] [b]", "on: a | [b]")) fails BadLine { line: 1, problem: :all_optional }
}

test "a part can be used before its line, and in other parts" {
  file =
    "on: <ask> on <Lamp>\n<ask> = [<polite>] turn\n<polite> = please | kindly\n<lamp> = it | all"
  expect accepts(file, each("turn on it", "kindly turn on all"))
  expect not accepts(file, each("all", "please", "please on it"))
}

test "a part is defined once" {
  expect complaint("on: <a>") == "1: <a> isn't defined"
  expect complaint("\n<a> = <b>") == "2: <b> isn't defined"
  expect complaint("<a> = x\n<A> = y") == "2: <a> is already defined on line 1"
  expect complaint("<a> x") == "1: expected `=`"
  expect complaint("on: <a | b>") == "1: expected `>`"
}

test "a pattern that refers to itself is rejected, even if no phrase uses it" {
  expect complaint("<more> = very [<more>]") == "1: <more> refers to itself: <more> -> <more>"
  expect complaint("<z> = <a>\n<a> = x <b>\n<b> = y | (<c>)\n<c> = <a>\non: <z>")
    == "2: <a> refers to itself: <a> -> <b> -> <c> -> <a>"
}

test "of all the ways that three parts can use each other, just those with a loop are rejected" {
  for bits in 0..512 {
    uses = List.filled_by(3, i => List.filled_by(3, j => ((bits >> (3 * i + j)) & 1) == 1))
    var file = "", has_loop = false
    for i in 0..3 {
      file.add("\n<p{i}> = word")
      for j in 0..3 {
        if not uses[i][j] { continue }
        file.add(" [<p{j}>]")
        if uses[j][i] or [0, 1, 2].any(k => uses[j][k] and uses[k][i]) { has_loop = true }
      }
    }

    if has_loop {
      expect parse(file) fails BadLine { problem: :refers_to_itself(_), .. }
    } else {
      expect parse(file).is_empty()
    }
  }
}

test "a long chain is accepted, and once it's closed, the whole loop is shown" {
  symbols = List.filled_by(200, i => "s{i}")
  is_blank = each(true, false)
  spelled = symbols.map(label => if is_blank { "\{{label}}" } else { "<{label}>" })
  chain = List.filled_by(199, i => "{spelled[i]} = {spelled[i + 1]}\n").join("")
  expect accepts("{chain}{spelled[199]} = hall\ngo: go {spelled[0]}", "go hall")
  expect complaint("{chain}{spelled[199]} = hall | {spelled[7]}")
    == "8: {spelled[7]} refers to itself: {spelled[7..].join(" -> ")} -> {spelled[7]}"
}

test "a blank lists names, ranges and the names of other blanks" {
  file = "go: go \{place}\n\{place} = \{room} | 8..10 | Back Garden\n\{room} = living room"
  expect accepts(file, "go {each("living room", "8", "9", "10", "back garden")}")
  expect not accepts(file, "go {each("", "living", "7", "11", "8..10", "living garden")}")
}

test "a blank's list has nothing else" {
  expect parse("\{a} = {each("[the] hall", "<b>", "big \{b}", "room 1..3")}") fails BadLine {
    line: 1,
    problem: :bad_name,
  }

  expect parse("\{a} = {each("", "x |", "x || y")}") fails BadLine { line: 1, problem: :no_words }
  expect parse(`{a} = kitchen, hall`) fails BadLine { line: 1, problem: :comma_between_names }
  expect complaint("\{a} = \{b}") == "1: \{b} isn't defined"
  expect complaint("<a> = x\non: \{a}") == "2: \{a} isn't defined"
}

test "a blank that refers to itself is rejected" {
  expect complaint(`{a} = x | {a}`) == `1: {a} refers to itself: {a} -> {a}`
  expect complaint("\{a} = \{b}\n\{b} = x | \{a}") == `1: {a} refers to itself: {a} -> {b} -> {a}`
}

test "a sentence fills each blank at most once" {
  definitions = "\{room} = hall\n<there> = in \{room}\n"
  expect accepts(definitions + `on: {room} on | on <there>`, "on in hall")
  expect complaint(definitions + `on: {room} on [<there>]`)
    == "3: \{room} could be filled twice: define `\{other} = \{room}` for one"
  expect parse(definitions + `<both> = <there> <there>`) fails BadLine {
    line: 3,
    problem: :filled_twice("room"),
  }
}

// The names with which these words fill `{a}`.
fn names_for(lines: [Str], said: Str) -> List<Text> {
  ways = parse("go: \{a}\n{lines.join("\n")}")[0].pattern.ways_to_match(words.split(said))
  ways.map(fillings => fillings[0].name.join(" ")).sorted()
}

test "a nickname's name is written on the list, in a range, or through another blank" {
  name = each("living room", "7:30", "50", "hall", "lamp #2", "5 %", "= =")
  lists = [`{a} = Living Room | 7:30 | 0..100 | {b} | lamp #2 | 5% | = =`, `{b} = hall`]
  heading = each("\{a = {name}} =", "\{A={name}}=", "\{ a  =  “{unicode.upper(name)}!” } =")
  expect names_for(
    ["{heading} My Spot, | there", lists[0], lists[1]],
    each("my spot", "there", name),
  ) == [name]
}

test "a name's nicknames add up, and a repeat or the name itself changes nothing" {
  lines = [`{a = hall} = lobby | hall | lobby`, `{a} = hall | den`, `{a = hall} = foyer | lobby`]
  expect names_for(lines, each("hall", "lobby", "foyer")) == ["hall"]
}

test "a blank takes the nicknames of those that it lists, and not the other way round" {
  lines = [`{c = hall} = lobby`, `{b = hall} = foyer`, `{b} = {c}`, `{c} = hall`]
  expect names_for(lines + [`{a} = {b}`], each("lobby", "foyer")) == ["hall"]
  expect names_for(lines + [`{a} = hall`], each("lobby", "foyer")).is_empty()
  expect names_for([`{a} = hall`, `{b} = {a}`, `{b = hall} = foyer`], "foyer").is_empty()
}

test "a nickname may stand for several names, and nicknames don't chain" {
  lines = [`{a} = hall | den`, `{a = hall} = den | in`, `{a = den} = snug | in`]
  expect names_for(lines, each("den", "in")) == ["den", "hall"]
  expect names_for(lines, "snug") == ["den"]
}

test "nicknames need a defined blank, and a name that's on its list" {
  lists = "\{a} = living room | 0..9\n\{b} = \{a} | hall\n\{a = living room} = lounge\n<c> = x\n"
  expect complaint(lists + `{c = x} = y`) == `5: {c} isn't defined`
  expect complaint(lists + `{a = ?} = y`) == "5: expected a name after `\{a =`"
  expect complaint(lists + `{b = lounge} = y`) == `5: "lounge" isn't a name on the list of {b}`
  expect parse(lists + `{a = 0..9} = y`) fails BadLine { line: 5, problem: :stray_dots }
  name = each("attic", "living", "lounge", "hall", "10", "05")
  expect complaint("{lists}\{a = {name}} = y") == "5: \"{name}\" isn't a name on the list of \{a}"
}

test "an empty or malformed nickname is refused at its line" {
  start = "\{a} = x\n<b> = y\n\{a = x} ="
  expect complaint("{start} {each("", "?", "y |", "| y", "y || z")}")
    == "3: a nickname has no words"
  malformed = each(
    "[the] y",
    "(y | z)",
    "y[s]",
    "y)",
    "<b>",
    `{a}`,
    `{a = x}`,
    `{`,
    "1..3",
    "y 1..3",
    "3..1",
    "1.. 3",
  )
  expect complaint("{start} z | {malformed}")
    == "3: a nickname is plain words, with no brackets, range, part or blank"
  expect parse("{start} {each("y, z", "y;z")}") fails BadLine {
    line: 3,
    problem: :comma_between_names,
  }
}

test "a line of nicknames has one blank and one name, and then an equals sign" {
  expect complaint(each(`{a = x} y`, `{a = x}: y`, `{a = x} {a = x} = y`)) == "1: expected `=`"
  expect complaint(each(`{a = x = y`, `{a = x | y} = z`, `{a = {b}} = z`)) == "1: expected `}`"
  expect parse(each(`{= x} = y`, `{a b = x} = y`, `<a = x> = y`)) fails BadLine {
    line: 1,
    problem: :bad_label(_),
  }
}

test "a blank can't be given a name inside a pattern or a list" {
  expect parse("\{a} = x\n{each("go:", "<b> =", `{b} =`)} \{a = x}") fails BadLine {
    line: 2,
    problem: :bad_label("a = x"),
  }
}

const preset_lists = "\{room} = living room | \{more}\n\{more} = hall\n\{time} = 7:30 | 0..9\n"

test "presets stand between the action and the priority, in the order written" {
  heading = each(
    `go {time = 7:30} {room = living room} priority 2`,
    `GO{Time=7:30}{ room= Living  Room! }PRIORITY 2 `,
  )
  [phrase] = parse("{heading}: at 8:00\n{preset_lists}") else panic("the file has one phrase")
  expect (phrase.action, phrase.priority) == ("go", 2)
  expect phrase.presets == [
    Binding { label: "time", name: ["7:30"] },
    Binding { label: "room", name: ["living", "room"] },
  ]
  expect phrase.pattern == :sequence([:word("at"), :word("8:00")])
}

test "a preset needs a defined blank and a name on its list, once in a phrase" {
  start = "{preset_lists}\{more = hall} = lobby\ngo"
  expect complaint(start + ` {room = hall} {more = hall} {time = 9}: go`) == "accepted"
  expect complaint(start + ` {lamp = hall}: go`) == `5: {lamp} isn't defined`
  expect complaint(start + ` {room =}: go`) == "5: expected a name after `\{room =`"
  name = each("attic", "living", "lobby", "7:30")
  expect complaint("{start} \{room = {name}}: go \{room}")
    == "5: \"{name}\" isn't a name on the list of \{room}"
  expect complaint("{start} \{room = hall} \{time = 1} \{Room = {each("hall", "living room")}}: go")
    == `5: {room} is preset twice in this phrase`
}

test "a preset that's out of place or malformed is refused" {
  heading = each(
    `go priority 1 {room = hall}`,
    `go priority {room = hall} 1`,
    `go {time = 1} priority 1 {room = hall}`,
    `go {time = 1} {room}`,
  )
  expect complaint("{heading}: go\n{preset_lists}")
    == "1: a preset is written `\{BLANK = NAME}`, after the action and before any priority"
  expect parse(
    each(`go on {room = hall}: go`, `g{room = hall}o: go`, `go {room}: go`)
  ) fails BadLine { line: 1, problem: :spaced_action }
  expect complaint(`go {room = hall: go`) == "1: expected `}`"
  expect parse(`go {time = 7:30} go`) fails BadLine { line: 1, problem: :bad_heading }
}

fn wake_words_of(lines: [Str]) -> List<Text> {
  [phrase] = parse(lines.join("\n")) else panic("the file has one phrase")
  phrase.wake_words.listed.map(said => said.join(" ")).sorted()
}

test "wake lines stand anywhere and add up, and a repeat changes nothing" {
  lines = ["wake = hey house | hey house", "go: go", "wake = computer | Hey House # again"]
  expect wake_words_of(lines) == ["computer", "hey house"]
  expect wake_words_of(["go: go"]).is_empty()
}

test "a wake line has any case and spacing, and its words are written as a nickname's are" {
  heading = each("wake = ", "WAKE=", "\t Wake\u{a0}=", "wake= ")
  expect wake_words_of(["{heading}“Hey  House!”, | CAFE\u{301} #2|1,000 | 7:30 | 5%", "go: go"])
    == ["1,000", "5 %", "7:30", "café #2", "hey house"]
}

test "an action, a part or a blank may still be called wake" {
  line = each("wake: a = b", "wake priority 1: a", `wake {wake = a}: <wake>`, `wake{wake=a}: b`)
  lines = [line, "<wake> = a", `{wake} = a`, `{wake = a} = b`]
  expect wake_words_of(lines).is_empty() and parse(lines.join("\n"))[0].action == "wake"
  expect parse(each("wake", "wake up = a", "wakes = a", "awake = a", "= a")) fails BadLine {
    line: 1,
    problem: :bad_heading,
  }
}

test "an empty or malformed wake word is refused at its line, even with no phrases" {
  start = "\{a} = x\n<b> = y\nwake ="
  expect complaint("{start} {each("", "?", "# y", "y |", "| y", "y || z")}")
    == "3: a wake word is empty: write one as in `wake = hey house | computer`"
  malformed =
    each("[hey] y", "(y | z)", "y[s]", "y)", "<b>", `{a}`, `{a = x}`, `{`, "1..3", "3..1", "1.. 3")
  expect complaint("{start} z | {malformed}")
    == "3: a wake word is plain words, with no brackets, range, part or blank"
  expect complaint("{start} {each("y, z", "y;z")}")
    == "3: a wake word can't have a comma or a semicolon inside it: put `|` between wake words"
}

const example: Str = embed "../examples/home.phrases"

test "a damaged file is either read or refused at one of its lines" (position: u16, text: Text) {
  at = Int(position) % example.size
  file = example[..at] + text + example[at + 1..]
  var with_lf = copy file
  for ending in line_endings { with_lf = with_lf.replace(ending, "\n") }
  _ = parse(file) catch bad {
    expect 1 <= bad.line <= with_lf.lines().size and not bad.problem.message().is_empty()
  }
}

test "invisible characters change no phrase, mistake or line number" (seed: u32) {
  last = each("go: CAFE\u{301} #2 # c#", "go: a #b", "go!: a", "go: a[b]", `{r} = 0.. 9`, "go: <b>")
  var rng = random.new(seed)
  lines = "#Mine\n\n{model.random_book(seed).file}\n{last}".lines().map(line => copy line)
  file = lines.map(line => line + line_endings[rng.below(line_endings.size)]).join("")
  expect outcome(model.with_invisible(edit rng, file)) == outcome(file)
}

test "each character on the list is ignored, and no other invisible one is" {
  plain = outcome("go: ab")
  for code in 0..0xe1000 {
    c = Char.of(u32(code)) else continue
    if code < 0x2100 or unicode.is_default_ignorable(c) {
      expect (outcome("go: a{c}b") == plain) == model.invisible.has(c)
    }
  }
}
