// Turns the tokens of a phrase or a part into a pattern.
import ./pattern { Pattern, has_blank, repeats_a_blank, share_a_blank }
import ./problem { Problem }
import ./symbols { Definitions, look_up }
import ./syntax/tokens { Token }

type Parser { definitions: read Definitions, tokens: [Token], at: Size = 0 }

fn Parser.eat(edit self, mark: Char) -> Bool {
  is_next = @tokens.get(@at) is some(:mark(next)) and next == mark
  if is_next { @at += 1 }
  is_next
}

// Reads what's in a pair of brackets, whose opening one has been read.
fn Parser.group(edit self, closer: Char) -> Pattern {
  inside = @alternatives()
  if not @eat(closer) { fail Problem.missing(closer) }
  inside
}

// Returns none at the end of an alternative.
fn Parser.item(edit self) -> Pattern? {
  if @eat('(') { return @group(')') }
  if @eat('[') { return :choice([@group(']'), :sequence([])]) }

  item: Pattern = match try @tokens.get(@at) {
    :word(word) => :word(word)
    :symbol(symbol) => look_up(@definitions, symbol)
    :range(_, _) => fail Problem.misplaced_range
    :mark(_) => return none
  }

  @at += 1
  item
}

fn Parser.sequence(edit self) -> Pattern {
  var parts = List<Pattern>()
  while @item() is some(part) { parts.push(part) }
  if parts.is_empty() { fail Problem.no_words }
  if parts.size == 1 { parts.remove(0) } else { :sequence(parts) }
}

fn Parser.alternatives(edit self) -> Pattern {
  var options: List<Pattern> = [@sequence()]
  while @eat('|') { options.push(@sequence()) }
  if options.size == 1 { options.remove(0) } else { :choice(options) }
}

pub fn parse_pattern(tokens: [Token], definitions: Definitions) -> Pattern {
  var parser = Parser { definitions, tokens }
  whole = parser.alternatives()
  if tokens.get(parser.at) is some(:mark(mark)) { fail Problem.unexpected(mark) }
  whole
}

// Fails if one sentence could fill a blank twice, since an action gets one name for each blank.
pub fn pattern_labels(whole: Pattern) -> Set<Text> {
  claim fails == repeats_a_blank(whole)
  claim if succeeds {
    every label: Text { result.has(label) == has_blank(whole, label) }
  }

  var labels = Set<Text>()
  match whole {
    :word(_) => {}
    :blank(blank) => labels.add(blank.label)
    :choice(options) => for option in options { labels.add_all(pattern_labels(option)) }
    :sequence(parts) => for done, part in parts {
      invariant every label: Text {
        labels.has(label) == any i in 0..done { has_blank(parts[i], label) }
      }

      invariant every j in 0..done {
        not repeats_a_blank(parts[j]) and every i in 0..j { not share_a_blank(parts[i], parts[j]) }
      }

      added = pattern_labels(part)
      for label in added {
        if labels.has(label) { fail Problem.filled_twice(label) }
      }

      labels.add_all(added)
    }
  }

  labels
}
