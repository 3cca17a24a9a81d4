// A slow and plain model: random phrase files, along with a list of every sentence of each phrase.
// It calls none of the program's code.
import random { Rng }

// A sentence, and what it fills each blank with, as sorted entries such as "x=a b".
pub data Saying { words: List<Text>, blanks: List<Text> }

pub data Taught { line: Int, action: Text, priority: Int, sayings: List<Saying> }
pub data Book { file: Text, phrases: List<Taught> }

// A pattern as it's written, and all that it can say.
data Written { text: Text, sayings: List<Saying> }

// There are few words, so that phrases often overlap.
fn random_word(edit rng: Rng) -> Text { ["a", "b", "c"][rng.below(3)] }

pub fn random_words(edit rng: Rng, most: Int) -> List<Text> {
  List.filled_by(rng.between(1, most), _ => random_word(edit rng))
}

fn followed_by(first: Written, second: Written) -> Written {
  sayings = first.sayings.flat_map(a => second.sayings.map(b => {
    Saying { words: a.words + b.words, blanks: (a.blanks + b.blanks).sorted() }
  }))

  Written { text: "{first.text} {second.text}", sayings }
}

// Each blank that's used is removed from `unused`, and each part is added to `definitions`.
type Author { rng: Rng, definitions: List<Text> = [], unused: List<Written> = [] }

fn Author.blank(edit self, label: Str) -> Written {
  names = List.filled_by(@rng.between(1, 3), _ => random_words(edit @rng, 2))
  @definitions.push("\{{label}} = {names.map(name => name.join(" ")).join(" | ")}")
  sayings = names.map(name => Saying { words: name, blanks: ["{label}={name.join(" ")}"] })
  Written { text: "\{{label}}", sayings }
}

fn Author.pattern(edit self, depth: Int) -> Written {
  if depth == 0 {
    if not @unused.is_empty() and @rng.chance(0.4) {
      return @unused.remove(@rng.below(@unused.size))
    }

    word = random_word(edit @rng)
    return Written { text: word, sayings: [Saying { words: [word], blanks: [] }] }
  }

  first = @pattern(@rng.below(depth))
  match @rng.below(6) {
    0 | 1 => Written {
      text: "[{first.text}]",
      sayings: first.sayings + [Saying { words: [], blanks: [] }],
    }
    2 => {
      second = @pattern(depth - 1)
      Written { text: "({first.text} | {second.text})", sayings: first.sayings + second.sayings }
    }
    3 => {
      part = "<part{@definitions.size}>"
      @definitions.push("{part} = {first.text}")
      Written { text: part, sayings: first.sayings }
    }
    else => followed_by(first, @pattern(depth - 1))
  }
}

pub fn random_book(seed: Int) -> Book {
  var author = Author { rng: random.new(seed) }, lines = List<Text>(), phrases = List<Taught>()
  blanks = ["x", "y"].map(label => author.blank(label))
  while phrases.size < 5 {
    author.unused = copy blanks
    written = followed_by(author.pattern(author.rng.below(4)), author.pattern(author.rng.below(4)))
    if written.sayings.any(saying => saying.words.is_empty()) { continue }

    action = ["on", "off"][author.rng.below(2)]
    priority = [0, 0, 0, 1, 1, -1][author.rng.below(6)]
    lines.push("{action} priority {priority}: {written.text}")
    phrases.push(Taught { line: lines.size, action, priority, sayings: written.sayings })
  }

  Book { file: (lines + author.definitions).join("\n"), phrases }
}

pub fn Taught.meanings(self, sentence: [Text]) -> Set<Text> {
  sayings = @sayings.filter(saying => saying.words == sentence)
  Set.of(sayings.map(saying => "{@action} {saying.blanks.join(",")}"))
}

pub fn Book.top_priority(self, sentence: [Text]) -> Int? {
  @phrases
    .filter(phrase => not phrase.meanings(sentence).is_empty())
    .map(phrase => phrase.priority)
    .max()
}

// The meanings that no priority rules out. A request is ambiguous if there are several.
pub fn Book.meanings(self, sentence: [Text]) -> Set<Text> {
  top = @top_priority(sentence)
  best = @phrases.filter(phrase => phrase.priority == top)
  Set.of(best.flat_map(phrase => phrase.meanings(sentence).keys()))
}

// Every sentence to which the two phrases give different meanings.
pub fn colliding_sentences(a: Taught, b: Taught) -> List<List<Text>> {
  a.sayings
    .filter(x => b.sayings.any(y => {
      x.words == y.words and (a.action != b.action or x.blanks != y.blanks)
    }))
    .map(saying => saying.words)
}
