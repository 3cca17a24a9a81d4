// Splits a phrase file into lines, and each line into a heading and the tokens of its pattern.
import scan
import ./problem { BadLine, Problem }
import ./syntax/headings { Heading, parse_heading }
import ./syntax/ranges
import ./syntax/slips
import ./syntax/source
import ./syntax/tokens { Token, parse_tokens }
import ./words

pub data Line { number: Int, heading: Heading, tokens: List<Token> }

// Reads the pattern of a phrase or a part.
fn parse_pattern_tokens(text: Str, is_part: Bool) -> List<Token> {
  tokens = parse_tokens(text)
  if slips.has_misplaced_priority(tokens) { fail Problem.misplaced_priority }
  if slips.has_stray_colon(text) { fail Problem.stray_colon }
  if slips.has_comma_between_alternatives(text, is_part) { fail Problem.comma_between_alternatives }
  tokens
}

// Some mistakes in a list of names can't be seen once its punctuation has been dropped.
fn parse_list(text: Str) -> List<Token> {
  for entry in text.split('|') {
    if slips.has_comma_between_names(entry) { fail Problem.comma_between_names }
    if ranges.has_broken_range(entry) { fail Problem.bad_range }
  }

  parse_tokens(text)
}

// Reads a blank's own list. Unlike a name, a nickname or a wake word may be "7-11".
fn parse_names(text: Str) -> List<Token> {
  tokens = parse_list(text)
  if text.split('|').any(ranges.is_dashed_range) { fail Problem.dashed_range }
  tokens
}

fn parse_line(number: Int, text: Str) -> Line {
  if source.has_stray_hash(text) { fail Problem.stray_hash }

  var input = scan.new(text)
  heading = parse_heading(edit input)
  tokens = match heading {
    :phrase(_, _, _) => parse_pattern_tokens(input.rest, is_part: false)
    :definition(:part(_)) => parse_pattern_tokens(input.rest, is_part: true)
    :definition(:blank(_)) => parse_names(input.rest)
    // Advice on how to write a range or a bracket would mislead, since a nickname can have neither.
    :nicknames(_) => parse_list(input.rest) catch problem {
      fail if problem is :comma_between_names | :stray_dots {
        problem
      } else {
        Problem.bad_nickname
      }
    }
    :wake_words => parse_list(input.rest) catch problem {
      if problem is :comma_between_names { fail Problem.comma_between_wake_words }
      fail if problem is :stray_dots { problem } else { Problem.bad_wake_word }
    }
  }

  Line { number, heading, tokens }
}

// Leaves out the lines that are blank, or have only a comment.
pub fn parse_lines(file: Str) -> List<Line> {
  claim if succeeds {
    every j in 0..result.size {
      every i in 0..j { result[i].number < result[j].number }
    }
  }

  visible = words.without_invisible(file)
  var lines = List<Line>()
  for index, line in source.split_lines(visible) {
    text = source.without_comment(line)
    if text.is_empty() { continue }
    lines.push(parse_line(index + 1, text) catch problem {
      fail BadLine { line: index + 1, problem }
    })
  }

  lines
}
