import ./model
import ./phrases

fn outline(lines: [Str]) -> List<Text> {
  find(phrases.parse(lines.join("\n"))).map(collision => {
    settled = if collision.settled_by is some(winner) { ", won by {winner.line}" } else { "" }
    "{collision.first.line} and {collision.second.line}: {collision.sentence.join(" ")}{settled}"
  })
}

test "each pair of phrases that collide is reported once" {
  expect outline(["a: go [on]", "b: stop", "c: [now] go on", "d: go | stop | go on"])
    == ["1 and 3: go on", "1 and 4: go", "2 and 4: stop", "3 and 4: go on"]
  expect outline([]).is_empty()
}

test "two ways to say the same thing don't collide" {
  expect outline(["a: go [on] [on]", "a: go"]).is_empty()
}

test "a priority settles a collision, unless it's shared" {
  expect outline(["a: go", "b priority 1: go"]) == ["1 and 2: go, won by 2"]
  expect outline(["a priority 1: go", "b priority 1: go"]) == ["1 and 2: go"]
}

test "a phrase collides with itself if its blanks can be filled in two ways" {
  expect outline([`dim: dim {room} [light]`, `{room} = hall | reading | reading light`])
    == ["1 and 1: dim reading light"]
  expect outline([`dim: dim {room} [light]`, `{room} = hall | reading | reading nook`]).is_empty()
}

test "two phrases of one action collide only where they fill a blank differently" {
  blanks = "\{x} = 1..2\n\{y} = \{x}"
  expect outline([`a: {x} to {y}`, `a: {y} to {x}`, blanks]) == ["1 and 2: 1 to 2"]
  expect outline([`a: {x} to {y}`, `a: [from] {x} [to] {y}`, blanks]).is_empty()
  expect outline([`a: go 2`, `a: go {x}`, blanks]) == ["1 and 2: go 2"]
  expect outline([`a: {x} 2`, `a: 2 {x}`, blanks]).is_empty()
}

test "a phrase collides with itself if words may fill a blank or leave it to another preset" {
  room = `{room} = hall | den`
  expect outline([`on {room = hall}: on ({room} | den)`, room]) == ["1 and 1: on den"]
  expect outline([`on {room = den}: on ({room} | den)`, room]).is_empty()
}

test "names that share a middle word aren't mixed up" {
  dim = "\{room} = big guest room | small guest bath\ndim: dim \{room}"
  name = each("big guest room", "small guest bath")
  expect outline([dim, "nap: dim {name}"]) == ["2 and 3: dim {name}"]
  expect outline([dim, "nap: dim {each("big guest bath", "small guest room")}"]).is_empty()
}

test "a third phrase settles a collision only if it takes all of its sentences" {
  pair = "a: go [on [now]]\nb: go [on] [now]"
  expect outline([pair, "c priority 1: go"])[0] == "1 and 2: go on"
  expect outline([pair, "c priority 1: go", "c priority 2: [please] go on"])[0]
    == "1 and 2: go on now"
  expect outline([pair, "c priority 1: go", "c priority 2: go on [now]"])[0]
    == "1 and 2: go, won by 3"
}

test "the highest and lowest priorities work like any others" {
  highest = "priority 9223372036854775807: go"
  lowest = "priority -9223372036854775808: go"
  expect outline(["a {highest}", "b {highest}"]) == ["1 and 2: go"]
  expect outline(["a {lowest}", "b {lowest}"]) == ["1 and 2: go"]
  expect outline(["a {lowest}", "b {highest}"]) == ["1 and 2: go, won by 2"]
}

test "phrases collide where a wake word is passed over for one, and is words of the other" {
  wake = "wake = computer | hey house"
  expect outline(["a: computer off", "b: off", wake]) == ["1 and 2: computer off"]
  expect outline(["a: off", "b: hey house off", wake]) == ["1 and 2: hey house off"]
  expect outline(["a: off", "b priority 1: computer off", wake])
    == ["1 and 2: computer off, won by 2"]
  expect outline(["a: computer off", "a: off", wake]).is_empty()
  other = each("hey off", "house off", "off computer", "computer hey house off", "computer")
  expect outline(["a: off", "b: {other}", wake]).is_empty()
}

test "phrases collide where one wake word begins another" {
  expect outline(["a: house lights", "b: lights", "wake = hey | hey house"])
    == ["1 and 2: hey house lights"]
}

test "a phrase collides with itself if a wake word may fill its blank" {
  lists = "wake = computer\n\{device} = computer | lamp"
  expect outline([`off: [{device}] off`, lists]) == ["1 and 1: computer off"]
  expect outline([`off {device = computer}: [{device}] off`, lists]).is_empty()
}

test "a shortest sentence has a wake word only if it needs one" {
  expect outline(["a: go", "b: go", "wake = computer"]) == ["1 and 2: go"]
  expect outline(["a: go", "b: go", "c priority 1: go", "wake = computer"])[0]
    == "1 and 2: go, won by 3"
  expect outline(["a: computer go", "b: computer go", "c priority 1: go", "wake = computer"])[0]
    == "1 and 2: computer computer go"
}

fn expect_collisions_as_in(book: model.Book) {
  var found = find(phrases.parse(book.file))
  for index, a in book.phrases {
    for b in book.phrases[index..] {
      all = model.colliding_sentences(a, b)
      if all.is_empty() { continue }

      unsettled = all.filter(sentence => book.top_priority(sentence) == min(a.priority, b.priority))
      candidates = if unsettled.is_empty() { all } else { unsettled }
      expect not found.is_empty()
      collision = found.remove(0)
      expect (collision.first.line, collision.second.line) == (a.line, b.line)
      expect (collision.settled_by is none) == not unsettled.is_empty()
      expect candidates.has(collision.sentence)
      expect candidates.all(sentence => sentence.size >= collision.sentence.size)
    }
  }

  expect found.is_empty()
}

test "every collision in the model is found, with a shortest sentence" (seed: u32) {
  for offset in 0..10 {
    expect_collisions_as_in(model.random_book(Int(seed) * 10 + offset))
  }
}

test "the check finds an ambiguity just when some request has one" (seed: u32) {
  book = model.random_book(seed)
  requests = book.phrases.flat_map(phrase => phrase.sayings.map(saying => saying.words))
  expect find(phrases.parse(book.file)).any(collision => collision.settled_by is none)
    == requests.any(request => book.meanings(request).size > 1)
}
