// A slow and plain model: random phrase files, along with a list of every sentence of each phrase.
// It calls none of the program's code.
import random { Rng }

// A sentence, and what it fills each blank with, as sorted entries such as "x=a b". `marked` is
// the sentence as it's explained, where a name is one piece, such as "{x = a b (1)}". It leaves out
// a wake word, which `words` has.
pub data Saying { words: List<Text>, blanks: List<Text>, marked: List<Text> = [] }

// `presets` has entries like a saying's `blanks`, in the order written.
pub data Taught {
  line: Int,
  action: Text,
  presets: List<Text>,
  priority: Int,
  sayings: List<Saying>,
}

pub data Book { file: Text, phrases: List<Taught> }

// A pattern as it's written, all that it can say, and the labels of its blanks.
data Written { text: Text, sayings: List<Saying>, labels: List<Text> = [] }

// Some words that fill a blank, and the name that they fill it with.
data Spelling { said: List<Text>, name: List<Text> }

// The model compares every two sentences, so a phrase with more than this is drawn again.
const most_sayings = 150

// There are few words, so that phrases often overlap. Two are numbers, so that ranges do too.
fn random_word(edit rng: Rng) -> Text { ["a", "1", "2"][rng.below(3)] }

pub fn random_words(edit rng: Rng, most: Int) -> List<Text> {
  List.filled_by(rng.between(1, most), _ => random_word(edit rng))
}

fn followed_by(first: Written, second: Written) -> Written {
  sayings = first.sayings.flat_map(a => second.sayings.map(b => {
    Saying {
      words: a.words + b.words,
      blanks: (a.blanks + b.blanks).sorted(),
      marked: a.marked + b.marked,
    }
  }))

  Written { text: "{first.text} {second.text}", sayings, labels: first.labels + second.labels }
}

fn either(first: Written, second: Written) -> Written {
  Written {
    text: "({first.text} | {second.text})",
    sayings: first.sayings + second.sayings,
    labels: first.labels + second.labels,
  }
}

// Any later pattern may use the blanks and the parts that have been defined.
type Author {
  rng: Rng,
  definitions: List<Text> = [],
  blanks: List<Written> = [],
  spellings: Map<Text, List<Spelling>> = Map(),  // for each blank's label
  parts: List<Written> = [],
}

// Returns what stands between two bars in a blank's list, and what that lets one say.
fn Author.entry(edit self) -> (Text, List<Spelling>) {
  match @rng.below(6) {
    0 => {
      low = @rng.between(0, 2)
      high = @rng.between(low, 2)
      var numbers = List<Spelling>()
      for number in low..=high {
        numbers.push(Spelling { said: ["{number}"], name: ["{number}"] })
      }

      ("{low}..{high}", numbers)
    }
    1 if not @blanks.is_empty() => {
      other = @blanks[@rng.below(@blanks.size)]
      (other.text, @spellings[other.labels[0]])
    }
    else => {
      name = random_words(edit @rng, [1, 2, 4][@rng.below(3)])
      (name.join(" "), [Spelling { said: name, name }])
    }
  }
}

fn Author.name_for(edit self, label: Str) -> List<Text> {
  @spellings[label][@rng.below(@spellings[label].size)].name
}

// With so few words, a nickname is often a repeat, another name, or given to two names.
fn Author.give_nicknames(edit self, label: Str) {
  name = @name_for(label)
  nicknames = List.filled_by(@rng.between(1, 2), _ => random_words(edit @rng, 3))
  listed = nicknames.map(said => said.join(" ")).join(" | ")
  @definitions.push("\{{label} = {name.join(" ")}} = {listed}")
  for said in nicknames { @spellings[label].push(Spelling { said, name }) }
}

fn Author.define_blank(edit self, label: Str) {
  entries = List.filled_by(@rng.between(1, 4), _ => @entry())
  @definitions.push("\{{label}} = {entries.map(entry => entry.0).join(" | ")}")
  @spellings[label] = entries.flat_map(entry => entry.1)
  while @rng.chance(0.3) { @give_nicknames(label) }

  sayings = Set.of(@spellings[label]).map(spelling => {
    (said, name) = (spelling.said.join(" "), spelling.name.join(" "))
    shown = if said == name { name } else { "{name} ({said})" }
    Saying { words: spelling.said, blanks: ["{label}={name}"], marked: ["\{{label} = {shown}}"] }
  })

  @blanks.push(Written { text: "\{{label}}", sayings, labels: [label] })
}

// `filled` has the labels that the sentence may have filled already, which can't be used again.
fn Author.item(edit self, filled: [Text]) -> Written {
  symbols = if @rng.chance(0.7) { @blanks } else { @parts }
  usable = symbols.filter(symbol => not symbol.labels.any(label => filled.has(label)))
  if not usable.is_empty() and @rng.chance(0.4) { return usable[@rng.below(usable.size)] }

  word = random_word(edit @rng)
  Written { text: word, sayings: [Saying { words: [word], blanks: [], marked: [word] }] }
}

fn Author.pattern(edit self, depth: Int, filled: [Text]) -> Written {
  if depth == 0 { return @item(filled) }

  first = @pattern(@rng.below(depth), filled)
  match @rng.below(7) {
    0 | 1 => Written {
      text: "[{first.text}]",
      sayings: first.sayings + [Saying { words: [], blanks: [] }],
      labels: first.labels,
    }
    2 => either(first, @pattern(depth - 1, filled))
    3 if first.sayings.size <= most_sayings => {
      part = Written { ..first, text: "<part{@parts.size}>" }
      @definitions.push("{part.text} = {first.text}")
      @parts.push(part)
      part
    }
    4 => {
      // These two alternatives begin alike, or the first is how the second begins.
      one = if @rng.chance(0.8) {
        followed_by(first, @item(first.labels + filled))
      } else {
        copy first
      }

      either(one, followed_by(first, @item(first.labels + filled)))
    }
    else => followed_by(first, @pattern(depth - 1, first.labels + filled))
  }
}

fn Author.presets(edit self) -> List<Text> {
  var labels = @spellings.keys().filter(_ => @rng.chance(0.15))
  @rng.shuffle(edit labels)
  labels.map(label => "{label}={@name_for(label).join(" ")}")
}

// One sentence of a phrase as plain words, whose blanks are all preset as that phrase fills them.
fn Author.echo(edit self, phrase: Taught, line: Int) -> Taught {
  saying = phrase.sayings[@rng.below(phrase.sayings.size)]
  Taught {
    ..phrase,
    line,
    presets: saying.blanks + phrase.used_presets(saying),
    sayings: [Saying { words: saying.words, blanks: [], marked: saying.words }],
  }
}

// With so few words, a wake word often begins a phrase or another wake word.
fn Author.give_wake_words(edit self) -> List<List<Text>> {
  var all = List<List<Text>>()
  for _ in 0..[0, 0, 1, 2][@rng.below(4)] {
    listed = List.filled_by(@rng.between(1, 2), _ => random_words(edit @rng, 2))
    @definitions.push("wake = {listed.map(said => said.join(" ")).join(" | ")}")
    all += listed
  }

  Set.of(all).keys()
}

// Each sentence of a phrase may also be said after one wake word.
fn after_wake_words(sayings: [Saying], wake_words: [List<Text>]) -> List<Saying> {
  wake_words.flat_map(said => sayings.map(saying => Saying {
    ..saying,
    words: said + saying.words,
  }))
}

fn in_braces(presets: [Text]) -> Text {
  presets.map(preset => " \{{preset.replace("=", " = ")}}").join("")
}

pub fn random_book(seed: Int) -> Book {
  var author = Author { rng: random.new(seed) }, lines = List<Text>(), phrases = List<Taught>()
  for label in ["x", "y", "z"] { author.define_blank(label) }
  while phrases.size < 5 {
    first = author.pattern(author.rng.below(4), [])
    written = followed_by(first, author.pattern(author.rng.below(4), first.labels))
    if written.sayings.size > most_sayings { continue }
    if written.sayings.any(saying => saying.words.is_empty()) { continue }

    action = ["on", "off"][author.rng.below(2)]
    priority = [0, 0, 0, 0, 1, 1, -1, 5][author.rng.below(8)]
    presets = author.presets()
    lines.push("{action}{in_braces(presets)} priority {priority}: {written.text}")
    phrases.push(Taught { line: lines.size, action, presets, priority, sayings: written.sayings })
  }

  // Presets that are drawn at random seldom agree with another phrase.
  echo = author.echo(phrases[author.rng.below(phrases.size)], lines.size + 1)
  said = echo.sayings[0].words.join(" ")
  lines.push("{echo.action}{in_braces(echo.presets)} priority {echo.priority}: {said}")
  phrases.push(echo)

  wake_words = author.give_wake_words()
  for edit phrase in phrases {
    phrase.sayings += after_wake_words(phrase.sayings, wake_words)
  }

  author.rng.shuffle(edit author.definitions)
  Book { file: (lines + author.definitions).join("\n"), phrases }
}

fn Taught.used_presets(self, saying: Saying) -> List<Text> {
  @presets.filter(preset => not saying.blanks.any(blank => blank.cut('=').0 == preset.cut('=').0))
}

fn Taught.meaning_of(self, saying: Saying) -> Text {
  "{@action} {(saying.blanks + @used_presets(saying)).sorted().join(",")}"
}

pub fn Taught.meanings(self, sentence: [Text]) -> Set<Text> {
  sayings = @sayings.filter(saying => saying.words == sentence)
  Set.of(sayings.map(saying => @meaning_of(saying)))
}

// What's printed for each way in which the phrase says this sentence.
pub fn Taught.explanations(self, sentence: [Text]) -> List<Text> {
  priority = if @priority == 0 { "" } else { ", priority {@priority}" }
  sayings = @sayings.filter(saying => saying.words == sentence)
  Set.of(sayings.map(saying => {
    presets = in_braces(@used_presets(saying))
    "{@action}{presets} (line {@line}{priority}): {saying.marked.join(" ")}"
  })).keys()
}

pub fn Book.top_priority(self, sentence: [Text]) -> Int? {
  @phrases
    .filter(phrase => not phrase.meanings(sentence).is_empty())
    .map(phrase => phrase.priority)
    .max()
}

// The meanings that no priority rules out. A request is ambiguous if there are several.
pub fn Book.meanings(self, sentence: [Text]) -> Set<Text> {
  top = @top_priority(sentence)
  best = @phrases.filter(phrase => phrase.priority == top)
  Set.of(best.flat_map(phrase => phrase.meanings(sentence).keys()))
}

pub fn Book.outranked_meanings(self, sentence: [Text]) -> Set<Text> {
  top = @top_priority(sentence)
  others = @phrases.filter(phrase => phrase.priority != top)
  Set.of(others.flat_map(phrase => phrase.meanings(sentence).keys()))
}

// Every sentence to which the two phrases give different meanings.
pub fn colliding_sentences(a: Taught, b: Taught) -> List<List<Text>> {
  a.sayings
    .filter(x => b.sayings.any(y => { x.words == y.words and a.meaning_of(x) != b.meaning_of(y) }))
    .map(saying => saying.words)
}

// The characters that make no difference to a file or a request.
pub const invisible: [Char] = [
  '\u{ad}', '\u{200b}', '\u{200c}', '\u{200d}', '\u{200e}', '\u{200f}', '\u{202a}', '\u{202b}',
  '\u{202c}', '\u{202d}', '\u{202e}', '\u{2060}', '\u{2066}', '\u{2067}', '\u{2068}', '\u{2069}',
  '\u{feff}',
]

// Puts runs of invisible characters at random places, which include both ends.
pub fn with_invisible(edit rng: Rng, text: Str) -> Text {
  var pasted = ""
  for piece in text.char_list().map(c => "{c}") + [""] {
    while rng.chance(0.4) { pasted.push_char(invisible[rng.below(invisible.size)]) }
    pasted.add(piece)
  }

  pasted
}
