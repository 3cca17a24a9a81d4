import ./outcomes { outcome }
import ./problem { Problem }

fn problem_of(line: Str) -> Problem? {
  if outcome(line) is :refused(bad) { copy bad.problem } else { none }
}

// Each text has one mistake, and the texts are in the order in which their mistakes are looked for.
// However two of them are put on one line, the one that's earlier here has to be reported.
fn expect_reported_in_order(heading: Str, between: Str, mistakes: [(Str, Problem)]) {
  for index, (text, problem) in mistakes {
    for (later, _) in mistakes[index..] {
      expect problem_of("{heading} {text}{between}{later}") == problem
      expect problem_of("{heading} {later}{between}{text}") == problem
    }
  }
}

test "a stray # is reported before a bad heading, and that before the rest of its line" {
  expect problem_of("go on: a[b] #c") == :stray_hash
  expect problem_of("go on: a[b]") == :spaced_action
}

test "a pattern's mistakes are looked for in a fixed order" {
  expect_reported_in_order(each("go:", "<a> ="), " ", [
    ("a[b]", :bracket_inside_word),
    ("9..0", :bad_range),
    ("a…", :stray_dots),
    ("priority 2", :misplaced_priority),
    ("a:", :stray_colon),
    ("(a, b)", :comma_between_alternatives),
  ])
}

test "the mistakes in a blank's list are looked for in a fixed order" {
  expect_reported_in_order(`{a} =`, " | ", [
    ("a, b", :comma_between_names),
    ("a[b]", :bracket_inside_word),
    ("9..0", :bad_range),
    ("a…", :stray_dots),
    ("0-9", :dashed_range),
  ])
}

test "the mistakes among nicknames or wake words are looked for in a fixed order" {
  malformed = each("a[b]", "9..0", "<a b>")
  expect_reported_in_order(`{a = b} =`, " | ", [
    ("a, b", :comma_between_names),
    (malformed, :bad_nickname),
    ("a…", :stray_dots),
  ])
  expect_reported_in_order("wake =", " | ", [
    ("a, b", :comma_between_wake_words),
    (malformed, :bad_wake_word),
    ("a…", :stray_dots),
  ])
}

test "of a comma and a broken range in a list, the one in the earlier entry is reported" {
  expect problem_of(`{a} = 0.. 9 | a, b`) == :bad_range
  expect problem_of(`{a} = a, b | 0.. 9`) == :comma_between_names
  expect problem_of(`{a} = 0.. 9, b`) == :comma_between_names
  expect problem_of(`{a} = a[b] | 0.. 9`) == :bad_range
}
