// Reads a phrase file into the phrases that it teaches.
import ./pattern { Pattern }
import ./problem { BadLine, Problem }
import ./syntax { Token }

pub data Phrase { line: Int, action: Text, priority: Int, pattern: Pattern }

type Parser { tokens: [Token], at: Size = 0 }

fn Parser.eat(edit self, mark: Char) -> Bool {
  is_next = @tokens.get(@at) is some(:mark(next)) and next == mark
  if is_next { @at += 1 }
  is_next
}

// Reads what's in a pair of brackets, whose opening one has been read.
fn Parser.group(edit self, closer: Char) -> Pattern {
  inside = @alternatives()
  if not @eat(closer) { fail Problem.missing(closer) }
  inside
}

// Returns none at the end of an alternative.
fn Parser.item(edit self) -> Pattern? {
  if @eat('(') { return @group(')') }
  if @eat('[') { return :choice([@group(']'), :sequence([])]) }

  item: Pattern = match try @tokens.get(@at) {
    :word(word) => :word(word)
    :mark(_) => return none
  }

  @at += 1
  item
}

fn Parser.sequence(edit self) -> Pattern {
  var parts = List<Pattern>()
  while @item() is some(part) { parts.push(part) }
  if parts.is_empty() { fail Problem.no_words }
  if parts.size == 1 { parts.remove(0) } else { :sequence(parts) }
}

fn Parser.alternatives(edit self) -> Pattern {
  var options: List<Pattern> = [@sequence()]
  while @eat('|') { options.push(@sequence()) }
  if options.size == 1 { options.remove(0) } else { :choice(options) }
}

fn parse_pattern(tokens: [Token]) -> Pattern {
  var parser = Parser { tokens }
  whole = parser.alternatives()
  if tokens.get(parser.at) is some(:mark(mark)) { fail Problem.unexpected(mark) }
  whole
}

fn parse_phrase(line: syntax.Line) -> Phrase {
  :phrase(action, priority) = line.heading
  whole = parse_pattern(line.tokens)
  if not whole.ways_to_match([]).is_empty() { fail Problem.all_optional }
  Phrase { line: line.number, action, priority, pattern: whole }
}

// Returns the phrases in the file's order.
pub fn parse(file: Str) -> List<Phrase> {
  syntax.parse_lines(file)
    .map(line => parse_phrase(line) catch problem { fail BadLine { line: line.number, problem } })
}
