import ../outcomes { accepts }
import ../phrases
import ../problem { BadLine }

test "a label has letters of any script, digits, _ and -, in any case" {
  label = each("Night-Light_2", "ÉTEINS", "बत्ती")
  file = "{label} PRIORITY 3: < {label} > \{{label}}\n<{label}> = go\n\{ {label} } = up"
  [phrase] = phrases.parse(file) else panic("the file has one phrase")
  expect [phrase.action] == words.split(label) and phrase.labels == words.split(label)
  expect phrase.priority == 3 and accepts(file, "go up")
}

test "punctuation and a percent sign may touch a bracket, and a comma may end a part" {
  file = "set: <ask> “\{level}%”!\n<ask> = [please,] set,\n\{level} = 5"
  expect accepts(file, "please set 5%")
}

test "punctuation can't join a bracket to a word" {
  pattern = each(`at {hour}:{minute}`, `at (7 | 8):30`, `dim to .{hour}`, `[please],turn on`)
  expect phrases.parse("go: {pattern}\n\{hour} = 1..9\n\{minute} = 10..59") fails BadLine {
    line: 1,
    problem: :bracket_inside_word,
  }
}

test "a pattern is accepted just when its brackets are around whole words of its sentence" {
  pieces = ["7", ":", "\"", "%", " ", "(x)", "[x]", `{x}`, "<x>"]
  chosen = List.filled_by(4, _ => pieces[each(0..pieces.size)])
  file = "go: go {chosen.join("")}\n\{x} = x\n<x> = x"
  sentence = "go {chosen.map(piece => if piece.has('x') { "x" } else { piece }).join("")}"
  if words.split(sentence).count(word => word == "x") < chosen.count(piece => piece.has('x')) {
    expect phrases.parse(file) fails BadLine { line: 1, problem: :bracket_inside_word }
  } else if chosen.count(piece => piece == ":") > chosen.join("").count("7:7") {
    expect phrases.parse(file) fails BadLine { line: 1, problem: :stray_colon }
  } else if chosen.count(piece => piece == `{x}`) > 1 {
    expect phrases.parse(file) fails BadLine { line: 1, problem: :filled_twice("x") }
  } else {
    expect accepts(file, sentence)
  }
}

test "a blank can't be given a name inside a pattern or a list" {
  expect phrases.parse("\{a} = x\n{each("go:", "<b> =", `{b} =`)} \{a = x}") fails BadLine {
    line: 2,
    problem: :bad_label("a = x"),
  }
}
