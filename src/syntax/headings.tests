import ../outcomes { complaint }
import ../phrases
import ../problem { BadLine }

test "a bad heading is refused" {
  expect phrases.parse(each("lights on", ": on")) fails BadLine { line: 1, problem: :bad_heading }
  expect phrases.parse(each("lights on: on", "on rank 2: on")) fails BadLine {
    line: 1,
    problem: :spaced_action,
  }

  expect complaint("\non!: on") == "2: \"on!\" isn't a label: use letters, digits, _ and -"
  expect phrases.parse(
    "on priority {each("high", "1.5", "9223372036854775808")}: on"
  ) fails BadLine { line: 1, problem: :bad_priority }
}

test "a line of nicknames has one blank and one name, and then an equals sign" {
  expect complaint(each(`{a = x} y`, `{a = x}: y`, `{a = x} {a = x} = y`)) == "1: expected `=`"
  expect complaint(each(`{a = x = y`, `{a = x | y} = z`, `{a = {b}} = z`)) == "1: expected `}`"
  expect phrases.parse(each(`{= x} = y`, `{a b = x} = y`, `<a = x> = y`)) fails BadLine {
    line: 1,
    problem: :bad_label(_),
  }
}
