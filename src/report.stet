// Words the program's answers, as lines of text.
import ./collisions { Collision }
import ./meaning { Reading, Verdict }
import ./words { Word }

// Writes the sentence with its blanks marked, as in "dim the {room = living room (lounge)}".
fn with_blanks_marked(sentence: [Word], reading: Reading) -> Text {
  var pieces = List<Text>(), at = 0
  for filling in reading.fillings {
    pieces.extend(sentence[at..filling.start])
    said = sentence[filling.start..filling.end]
    nickname = if said == filling.name { "" } else { " ({said.join(" ")})" }
    pieces.push("\{{filling.label} = {filling.name.join(" ")}{nickname}}")
    at = filling.end
  }

  pieces.extend(sentence[at..])
  pieces.join(" ")
}

fn explain(sentence: [Word], reading: Reading) -> Text {
  priority = if reading.priority == 0 { "" } else { ", priority {reading.priority}" }
  used = reading.presets.filter(preset => reading.uses(preset))
  presets = used.map(preset => " \{{preset.label} = {preset.name.join(" ")}}").join("")
  marked = with_blanks_marked(sentence[reading.passed_over..], reading)
  "{reading.action}{presets} (line {reading.line}{priority}): {marked}"
}

fn answer(label: Str, request: [Word], best: [Reading], outranked: [Reading]) -> List<Text> {
  var lines: List<Text> = ["{label}: \"{request.join(" ")}\""]
  for reading in best { lines.push("  {explain(request, reading)}") }
  for reading in outranked { lines.push("  outranked: {explain(request, reading)}") }
  lines
}

pub fn of_request(request: [Word], verdict: Verdict) -> List<Text> {
  // No reading is left out of the answer.
  claim if verdict is :understood(chosen, _) { result.has("  {explain(request, chosen)}") }
  claim if verdict is :ambiguous(tied, _) {
    every reading in tied { result.has("  {explain(request, reading)}") }
  }

  claim if verdict is :understood(_, outranked) | :ambiguous(_, outranked) {
    every reading in outranked { result.has("  outranked: {explain(request, reading)}") }
  }

  match verdict {
    :unknown => answer("unknown", request, [], [])
    :understood(chosen, outranked) => answer("understood", request, [chosen], outranked)
    :ambiguous(tied, outranked) => answer("ambiguous", request, tied, outranked)
  }
}

pub fn of_collision(collision: Collision) -> List<Text> {
  claim result.has("  {explain(collision.sentence, collision.first)}")
  claim result.has("  {explain(collision.sentence, collision.second)}")
  claim if collision.settled_by is some(winner) {
    result.last() == "  {winner.action} (line {winner.line}) has a higher priority"
  }

  both = [collision.first, collision.second]
  winner = collision.settled_by else return answer("ambiguous", collision.sentence, both, [])
  answer("settled", collision.sentence, both, [])
    + ["  {winner.action} (line {winner.line}) has a higher priority"]
}

pub fn summary(phrase_count: Int, ambiguous: Int, settled: Int) -> Text {
  phrases = phrase_count.with_noun("phrase", "phrases")
  if ambiguous + settled == 0 { return "{phrases}, no collisions" }
  total = (ambiguous + settled).with_noun("collision", "collisions")
  "{phrases}, {total}: {ambiguous.with_commas()} ambiguous, {settled.with_commas()} settled"
}
