// Reads each line of a phrase file into a heading and tokens, and refuses one that has a slip.
//
// A line may have several mistakes, and the user is told of the first that's found. So the order of
// the checks in each function here decides the message.
import scan
import ./problem { ListKind, Problem, on_line }
import ./syntax/headings { Heading, parse_heading }
import ./syntax/ranges
import ./syntax/slips
import ./syntax/source
import ./syntax/tokens { Token, count_ranges, parse_tokens }
import ./words

pub data Line { number: Int, heading: Heading, tokens: List<Token> }

// Reads the pattern of a phrase or a part.
fn tokens_of_pattern(text: Str, is_part: Bool) -> List<Token> {
  tokens = parse_tokens(text)
  if ranges.has_stray_dots(text, count_ranges(tokens)) { fail Problem.stray_dots }

  // This comes before the colon, since it gives the better advice for `a: priority 2: lights on`.
  if slips.has_misplaced_priority(tokens) { fail Problem.misplaced_priority }
  if slips.has_stray_colon(text) { fail Problem.stray_colon }
  if slips.has_comma_between_alternatives(text, is_part) { fail Problem.comma_between_alternatives }
  tokens
}

// Reads a list of names, nicknames or wake words.
fn tokens_of_list(text: Str, kind: ListKind) -> List<Token> {
  for entry in text.split('|') {
    if slips.has_comma_between_names(entry) { fail kind.comma_inside }

    // This comes before stray dots, since it gives the better advice for `0.. 100`.
    if ranges.has_broken_range(entry) { fail kind.advice_on(:bad_range) }
  }

  tokens = parse_tokens(text) catch problem { fail kind.advice_on(problem) }
  if ranges.has_stray_dots(text, count_ranges(tokens)) { fail Problem.stray_dots }

  // Unlike a name, a nickname or a wake word may be "7-11".
  if kind is :names and text.split('|').any(ranges.is_dashed_range) { fail Problem.dashed_range }
  tokens
}

fn parse_line(number: Int, text: Str) -> Line {
  if source.has_stray_hash(text) { fail Problem.stray_hash }

  var input = scan.new(text)
  heading = parse_heading(edit input)
  tokens = match heading {
    :phrase(_, _, _) => tokens_of_pattern(input.rest, is_part: false)
    :definition(:part(_)) => tokens_of_pattern(input.rest, is_part: true)
    :definition(:blank(_)) => tokens_of_list(input.rest, :names)
    :nicknames(_) => tokens_of_list(input.rest, :nicknames)
    :wake_words => tokens_of_list(input.rest, :wake_words)
  }

  Line { number, heading, tokens }
}

// Leaves out the lines that are blank, or have only a comment.
pub fn parse_lines(file: Str) -> List<Line> {
  claim if succeeds {
    every j in 0..result.size {
      every i in 0..j { result[i].number < result[j].number }
    }
  }

  visible = words.without_invisible(file)
  var lines = List<Line>()
  for index, line in source.split_lines(visible) {
    text = source.without_comment(line)
    if text.is_empty() { continue }
    number = index + 1
    lines.push(on_line(number, () => parse_line(number, text)))
  }

  lines
}
