import random
import ./model
import ./phrases
import ./words

fn lines_of(readings: [Reading]) -> List<Int> { readings.map(reading => reading.line) }

// Gives the verdict, with the line of each reading in it.
fn outline(lines: [Str], request: Str) -> Text {
  match interpret(phrases.parse(lines.join("\n")), words.split(request)) {
    :unknown => "unknown"
    :understood(chosen, outranked) => "{chosen.line} over {lines_of(outranked)}"
    :ambiguous(tied, outranked) => "ambiguous {lines_of(tied)} over {lines_of(outranked)}"
  }
}

test "two actions make a request ambiguous" {
  lines = ["dim: [turn] it down", "lower: turn it down [now]"]
  expect outline(lines, "it down") == "1 over []"
  expect outline(lines, "turn it down") == "ambiguous [1, 2] over []"
  expect outline(lines, each("", "down")) == "unknown"
  expect outline([], "down") == "unknown"
}

test "the highest priority settles it, wherever it's written" {
  expect outline(["a: go", "b: go", "c priority 1: go"], "go") == "3 over [1, 2]"
  expect outline(["a priority -1: go", "b: go"], "go") == "2 over [1]"
  expect outline(["a priority 9: stop", "b: go"], "go") == "2 over []"
}

test "a tie at the top isn't settled" {
  expect outline(["a priority 2: go", "b: go", "c priority 2: go"], "go")
    == "ambiguous [1, 3] over [2]"
}

test "a reading is outranked however far below the best it is" {
  lowest = "b priority -9223372036854775808: go"
  expect outline(["a priority 9223372036854775807: go", lowest, "c: go"], "go") == "1 over [2, 3]"
  expect outline(["a priority 3: go", lowest, "c priority 3: go", "d: go"], "go")
    == "ambiguous [1, 3] over [2, 4]"
}

test "two phrases with the same meaning aren't ambiguous" {
  expect outline(["a: go [on]", "a: go"], "go") == "1 over []"
  expect outline([`a: {x} {y}`, `a: {y} {x}`, `{x} = 1..2`, `{y} = {x}`], "1 1") == "1 over []"
}

test "one action is ambiguous if its blanks can be filled in two ways" {
  room = `{room} = reading | reading light`
  expect outline([`dim: dim {room} [light]`, room], "dim reading light")
    == "ambiguous [1, 1] over []"
  expect outline([`dim: dim {room}`, "dim: dim reading", room], "dim reading")
    == "ambiguous [1, 2] over []"
}

test "a preset belongs to its own phrase, and a priority alone settles a difference" {
  room = `{room} = hall | den`
  expect outline([`on {room = hall}: go`, `on: go`, room], "go") == "ambiguous [1, 2] over []"
  expect outline([`on {room = hall}: den`, `on: {room}`, room], "den") == "ambiguous [1, 2] over []"
  expect outline([`on {room = hall} priority 1: den`, `on: {room}`, room], "den") == "1 over [2]"
}

test "presets agree in any order, and an unused one makes no difference" {
  lists = "\{x} = 1..2\n\{y} = \{x}"
  expect outline([`a {x = 1} {y = 2}: go`, `a {y = 2} {x = 1}: go`, lists], "go") == "1 over []"
  expect outline([`a {x = 1}: {x}`, `a {x = 2}: {x}`, `a: {x}`, lists], "1") == "1 over []"
}

test "a phrase that begins with a wake word, or is one, is still recognized" {
  lines = ["wake = computer", "sleep: computer off", "greet: computer"]
  expect outline(lines, each("computer off", "computer computer off")) == "2 over []"
  expect outline(lines, each("computer", "computer computer")) == "3 over []"
  expect outline(lines, each("", "off", "computer computer computer off")) == "unknown"
}

test "only a priority settles whether a wake word is passed over" {
  request = "computer off"
  expect outline(["a: computer off", "b: off", "wake = computer"], request)
    == "ambiguous [1, 2] over []"
  expect outline(["a priority 1: computer off", "b: off", "wake = computer"], request)
    == "1 over [2]"
  expect outline(["a: computer off", "b priority 1: off", "wake = computer"], request)
    == "2 over [1]"
  expect outline(["a: [computer] off", "wake = computer"], request) == "1 over []"
}

test "a longer wake word doesn't win over a shorter one" {
  lines = ["a: house lights", "b: lights [on]", "c: house music", "wake = hey | hey house"]
  expect outline(lines, "hey house lights") == "ambiguous [1, 2] over []"
  expect outline(lines, "hey house lights on") == "2 over []"
  expect outline(lines, "hey house music") == "3 over []"
}

test "a wake word alone is understood if a phrase matches it after a shorter one" {
  expect outline(["status: house", "wake = hey | hey house"], "hey house") == "1 over []"
}

// Writes a meaning as the model does.
fn spelled(reading: Reading) -> Text {
  blanks = reading.fillings.map(filling => "{filling.label}={filling.name.join(" ")}")
  used = reading.presets.filter(preset => reading.uses(preset))
  presets = used.map(preset => "{preset.label}={preset.name.join(" ")}")
  "{reading.action} {(blanks + presets).sorted().join(",")}"
}

test "a request means what the model says" (seed: u32) {
  book = model.random_book(seed)
  parsed = phrases.parse(book.file)
  var rng = random.new(seed)
  taught = book.phrases.flat_map(phrase => phrase.sayings.map(saying => saying.words))
  drawn = List.filled_by(20, _ => model.random_words(edit rng, 5))

  // What's put in front may be a part of a wake word, or a second one.
  prefixed =
    List.filled_by(20, _ => model.random_words(edit rng, 2) + taught[rng.below(taught.size)])
  for request in taught + drawn + prefixed {
    expected = book.meanings(request)
    verdict = interpret(parsed, request)
    if verdict is :understood(_, outranked) | :ambiguous(_, outranked) {
      expect Set.of(outranked.map(spelled)) == book.outranked_meanings(request)
    }

    match verdict {
      :unknown => expect expected.is_empty()
      :understood(chosen, _) => expect expected.keys() == [spelled(chosen)]
      :ambiguous(tied, _) => expect expected.size > 1 and Set.of(tied.map(spelled)) == expected
    }
  }
}
