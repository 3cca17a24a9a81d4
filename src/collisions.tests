import ./phrases

fn outline(lines: [Str]) -> List<Text> {
  find(phrases.parse(lines.join("\n"))).map(collision => {
    settled = if collision.settled_by is some(winner) { ", won by {winner.line}" } else { "" }
    "{collision.first.line} and {collision.second.line}: {collision.sentence.join(" ")}{settled}"
  })
}

test "each pair of phrases that collide is reported once" {
  expect outline(["a: go [on]", "b: stop", "c: [now] go on", "d: go | stop | go on"])
    == ["1 and 3: go on", "1 and 4: go", "2 and 4: stop", "3 and 4: go on"]
  expect outline([]).is_empty()
}

test "two ways to say the same thing don't collide" {
  expect outline(["a: go [on] [on]", "a: go"]).is_empty()
}

test "a priority settles a collision, unless it's shared" {
  expect outline(["a: go", "b priority 1: go"]) == ["1 and 2: go, won by 2"]
  expect outline(["a priority 1: go", "b priority 1: go"]) == ["1 and 2: go"]
}
