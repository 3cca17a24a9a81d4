# phrases

As you teach your smart home more voice phrases, some sentences begin to mean two things. `phrases`
reads a file of those phrases, and finds those sentences, which it calls collisions. It can also match a
typed request, and show how it was understood.

## A first check
Build the program, write two phrases, and check them:

    $ stet build -o tmp/phrases
    $ cat > tmp/first.phrases <<'END'
    {room} = kitchen | reading
    {lamp} = desk lamp | reading light
    dim_room: turn the {room} light down
    dim_lamp: [please] turn the {lamp} down
    END
    $ tmp/phrases check tmp/first.phrases
    ambiguous: "turn the reading light down"
      dim_room (line 3): turn the {room = reading} light down
      dim_lamp (line 4): turn the {lamp = reading light} down

    2 phrases, 1 collision: 1 ambiguous, 0 settled

The first two lines of the file list the names that can fill the blanks `{room}` and `{lamp}`. Each of
the others gives an action, and the words that trigger it. `check` found a sentence that would trigger
both actions. You can reword one of the phrases, or let one win by writing `dim_lamp priority 1:`.

To try a request, use `match`:

    $ tmp/phrases match tmp/first.phrases "Please turn the desk lamp down."
    understood: "please turn the desk lamp down"
      dim_lamp (line 4): please turn the {lamp = desk lamp} down

Given the phrases as they were read, it's proved that `check` misses no collision, and that `match` never
guesses between two meanings. Reading each line's text, and the wording of the answers, are only tested.
The details are in [What's proved, and what's tested](#whats-proved-and-whats-tested).

## Writing phrases
| Write | For |
|-|-|
| `action: …` | a phrase. An action may have several |
| `action priority 2: …` | a phrase that outranks those with lower numbers. The default is 0 |
| `[please]` | optional words |
| `(turn \| switch)` | alternatives |
| `{room}` | a blank. `{room} = …` lists its names, ranges within `0..9999`, and other blanks |
| `{room = living room} = …` | nicknames, which are other ways to say that name |
| `action {room = hall}: …` | a preset, which fills the blank if the sentence doesn't |
| `<turn>` | a part that's shared. `<turn> = …` gives it any pattern |
| `wake = hey house \| computer` | wake words, with which a request may begin |
| `# …` | a comment |

The rest of this page uses [examples/home.phrases](examples/home.phrases), which has all of these. Here
it is, with its lines numbered:

     1  # Blanks list the names that can fill them.
     2  {room} = kitchen | hall | bedroom | living room | guest room | reading nook | reading
     3  {lamp} = reading light | desk lamp
     4  {level} = 0..100
     5
     6  # Parts save typing.
     7  <turn> = [please] (turn | switch)
     8
     9  room_on: <turn> on the {room} (light | lights)
    10  room_off: <turn> off the {room} (light | lights)
    11  room_level: set [the] {room} [light | lights] to {level} [% | percent]
    12  dim_room: <turn> the {room} (light | lights) down
    13  dim_lamp: <turn> the {lamp} down [a bit]
    14  lamp_on priority 1: <turn> on the {lamp}
    15
    16  # Presets fill the blanks that a sentence doesn't.
    17  room_level {room = bedroom} {level = 10}: bedtime [in the {room}]
    18
    19  # Nicknames are other ways to say a name.
    20  {room = living room} = lounge | front room
    21  {level = 50} = half
    22  {level = 100} = full
    23
    24  # A request may begin with one wake word.
    25  wake = hey house | computer

## Finding collisions
Two phrases collide if a sentence gives two different actions, or one action with its blanks filled in
two ways. `check` prints a shortest sentence for each pair that collides.

    $ tmp/phrases check examples/home.phrases
    settled: "turn on the reading light"
      room_on (line 9): turn on the {room = reading} light
      lamp_on (line 14, priority 1): turn on the {lamp = reading light}
      lamp_on (line 14) has a higher priority

    ambiguous: "turn the reading light down"
      dim_room (line 12): turn the {room = reading} light down
      dim_lamp (line 13): turn the {lamp = reading light} down

    7 phrases, 2 collisions: 1 ambiguous, 1 settled

A collision that a priority settles is listed, and doesn't fail the check. "Settled" is only about that
pair. If the phrases that outrank it tie with each other, the sentence is still ambiguous, and those
phrases are reported as a pair of their own.

## Matching requests
`match` says whether a request is understood, ambiguous or unknown. Given no words, it answers each
line of standard input.

    $ tmp/phrases match examples/home.phrases "Set the living room to 50%"
    understood: "set the living room to 50 %"
      room_level (line 11): set the {room = living room} to {level = 50} %

A line that isn't UTF-8 is answered as the same bytes are on the command line, as in
`unknown: "caf� on"`, and the run goes on. A phrase file that isn't UTF-8 is refused.

`match` reads its file once, at the start. While it's running, it doesn't see edits to that file.

`-h` or `--help` among a request's words prints the usage and exits with 0. So a script should put `--`
before the request, or use standard input.

## Exit codes
| Code | When |
|-|-|
| 0 | All is well. |
| 1 | Something is ambiguous. |
| 2 | The file or the command line is bad, or the input can't be read. |
| 3 | A request is unknown. |

After several requests, the exit code is the highest of theirs. If standard input has no request, `match`
exits with 0.

## The rules of a phrase file
Definitions may come in any order, but none may refer to itself. A sentence fills each blank at most
once, so for a second room, define `{other_room} = {room}`. Brackets go around whole words. Case,
double quotes and a word's closing `. , ; : ! ? …` are ignored, except in the slips below.

Only a plain `|` sets names apart. A full-width `，` or `｜` doesn't, and isn't refused, so
`{room} = hall，kitchen` lists one name.

### Comments
A line that begins with `#` is a comment. Further on in a line, a comment's `#` has to stand alone, as
in `lights off # bedtime`. A comment may hold anything. Outside one, a `#` is allowed only directly
before a digit, 0 to 9, as in `lamp #2`, so a file with `hall #upstairs`, `off# bedtime` or
`off ## bedtime` is refused. That can't catch every note: `#2 is by the bed` after a phrase is still
words. In a request, `#` is an ordinary character.

### Invisible characters
Pasted text may have characters that you can't see. These are ignored wherever they stand in a file or
a request, as if they had been taken out first: U+00AD, U+200B to U+200F, U+202A to U+202E, U+2060,
U+2066 to U+2069 and U+FEFF. So they never split a word, and a line with nothing else is blank. Other
invisible characters, other scripts' punctuation (`。`, `।`, `؟`) and the Turkish dotless ı still make
words differ, so phrases that differ only in those ways aren't reported as colliding.

### Nicknames and presets
In `{BLANK = NAME}`, NAME has to be on that blank's list: written there, in a range, or through another
blank. A nickname doesn't count as NAME. A pattern can't have a `{BLANK = NAME}`.

A nickname is plain words, with no brackets, range, part or blank. Said whole where the blank stands,
it fills the blank with its name. Its line may be anywhere in the file, and several lines for one name
add up. A blank that lists another takes that one's nicknames too, but not the other way round. If a
nickname is given to two names, or is another name on the list, those words have two meanings.

A phrase's presets come after its action and before any priority, one at most for each blank. What you
say wins over a preset, and the pattern needn't have the blank at all. A preset belongs to its own
phrase, and not to the action's others.

A reading shows the presets that it used after its action, and a nickname after its name:

    $ tmp/phrases match examples/home.phrases bedtime in the lounge
    understood: "bedtime in the lounge"
      room_level {level = 10} (line 17): bedtime in the {room = living room (lounge)}

Whether a name was said, nicknamed or preset makes no difference to the meaning. Readings with the same
action and names agree, and aren't a collision.

### Wake words
A request may begin with one wake word, said whole, and never has to. It's passed over, and the words
after it are matched. A second one, or one further on, is ordinary words. A wake word has no action of
its own, so alone it's unknown, unless one of your phrases also matches it.

    $ tmp/phrases match examples/home.phrases "Hey house, turn on the hall light"
    understood: "hey house turn on the hall light"
      room_on (line 9): turn on the {room = hall} light

A wake word is plain words, like a nickname. Its line may be anywhere in the file, and several lines add
up. `wake` ignores case, and an action may still be called `wake`. A doubled sign isn't caught, so
`wake == hey` is accepted, with `=` as a word of the wake word.

A phrase that begins with a wake word still works, so a request can sometimes be read in two ways. With
`sleep: computer off` and `all_off: off`, "computer off" is ambiguous until a priority settles it, and
`check` reports it. The same can happen if one wake word begins another, as in `hey | hey house`.

### Slips that are refused
Some slips would be read as plain words, and hide a collision. So a file that has one is refused, with
its line and what to write instead. A pattern here is a phrase's or a part's. Comments and requests may
hold anything.

**A misplaced priority.** In a pattern, a colon is allowed only between two digits, as in `7:30`, and
the word `priority` can't stand directly before a whole number. That refuses `a: lights on priority 2`,
`a: priority 2: lights on` and `on: lights on; off: lights off`. To mean those words, write
`priority (2)`. `priority two` is still just words.

**A mistyped range.** `…`, or two dots in a row, is allowed only in a proper range in a blank's list. That
refuses `0% ... 100%`, `1 | 2 | ... 100` and `<level> = 0…100`. A name on that list also can't be just
two numbers joined by `-` or `–`, with or without spaces, such as `0-100`. A nickname, a wake word or a
pattern may still have `7-11`. Other ways to mistype a range aren't caught: `0 to 100` is still one name,
and so is `0%-100%`.

**A comma between alternatives.** Inside brackets, and anywhere in a part's pattern, a comma or a
semicolon is refused, as in `(turn, switch)` or `<turn> = turn, switch`. It's allowed there only if it
ends an alternative, as in `[please,]`, or is the only comma in a word and between digits, as in `1,000`.
Outside a phrase's brackets it's still allowed, as in `night: good night, house`. So
`a: lights off, lights out` is still one sentence.

## What's proved, and what's tested
The proofs are about runs that finish. They don't rule out a crash, or running out of time or memory.

**Proved of `check` and `match`.** These hold for the patterns, nicknames, presets and wake words as they
were read, and for the request's words:
- `check` finds every pair of phrases that collide, once and in the file's order. It gives a shortest
  sentence on which neither phrase is outranked, or if there's none, a shortest of all.
- `check` exits with 0 just when no request at all would be ambiguous, and otherwise with 1.
- A request is recognized just when a phrase matches all of it, or all that follows one wake word.
- A reading passes over nothing but one whole wake word at the request's start, and never the whole
  request.
- A request is understood only if each of its other meanings has a lower priority. It's called
  ambiguous just when two different meanings share the top priority.
- An answer lists every outranked reading. If the request is ambiguous, it lists every tied one too.
- A collision lists both of its readings. If it's settled, its last line names a phrase with the top
  priority for that sentence.
- A reading gives a blank at most one name. That's either a name from the blank's list, said whole as
  itself or by a nickname, or else the phrase's preset.
- A request's exit code is 0 just when it's understood, 1 when it's ambiguous and 3 when it's unknown.
  After several requests, the exit code is the highest of theirs, unless the input couldn't be read.

**Proved of reading a file.** Reading each line's text is only tested. From there on, these hold:
- A file is rejected if a part or a blank refers to itself, directly or through others. This relies
  on the claims of Stet's graph library.
- If a file is accepted, each phrase that was read is kept, with the action, priority and presets that
  were read for it.
- No phrase matches silence or presets a blank twice, and no sentence fills one of its blanks twice.
- Each preset's name is on its blank's list, as that was read.
- Each phrase may follow any wake word that the file's wake lines list, and no other.

**Checked on every run.** The proved matcher confirms that each reported collision matches both of its
phrases, with different meanings, and is called settled just when a priority outranks one of them. If
the search proposed a false collision, the program would stop and not print it. That it never has to
stop is only tested.

**Only tested.** These are covered by tests, and not by proofs:
- Reading the command line.
- Splitting text into words and lines, and turning brackets, parts, ranges and lists into patterns.
- That each nickname in the file reaches its blank, and the blanks that list that one, and no others.
- Telling whether a line is a phrase, a definition, nicknames or wake words, and reading a phrase's
  action, priority and presets from its text.
- Finding comments, and refusing any other `#` that has no digit after it.
- That the three kinds of slip listed above are refused, and that what only looks like one isn't.
- That the invisible characters listed above change nothing, in a file or a request.
- That a good file is accepted, that the other mistakes are refused, and what's said of a bad file,
  including which loop is shown.
- An answer's first line, the text that explains a reading, including that it leaves out the wake word,
  and the summary's counts.
- That each line of input is answered, whatever its bytes, and that every answer, every collision and the
  exit code reach the terminal.
- That alternatives which begin alike don't slow `check` down.

Besides examples, the tests compare the word graphs, the answers and the printed text with a model
that lists every sentence of small random files.

## Size
A file's size has no limit, but `check` compares every pair of phrases, so a large one takes time.
These figures are rough, and are for `check` unless they say otherwise.

| The file has | It takes |
|-|-|
| **Many phrases** | |
| 300 phrases that begin alike, with two blanks of 100 names | 2 seconds |
| 1,000 such phrases | 17 seconds |
| **Long lists** | |
| 300 phrases that share a range of 4,500 numbers | 20 seconds |
| two phrases of one action that swap two blanks of 10,000 numbers | 7 seconds |
| two phrases, and one nickname that's given to 10,000 names | 2 seconds |
| two phrases with 10,000 presets each | 2 seconds |
| **Many alternatives** | |
| 300 phrases that share a part of 200, written as `the lamp0` or `[the] lamp0` | under a second, and 25 MB |
| two phrases that share 4,000, written as `[artist0] song0 \| [artist1] song1` | 7 seconds, and 2 GB |
| **Many wake words** | |
| 300 short phrases, and 1,000 wake words | 2 to 9 seconds |
| 300 short phrases, and 10,000 wake words that begin alike | 30 seconds, and 600 MB |
| a million wake words, for `match` | a second |
| **Contrived cases** | |
| 22 parts that each double the next | over 1 GB |
| 20 overlapping phrases of a higher priority | 2 seconds |

To estimate another file:
- A nickname costs as much as another name, and a preset about as much as another blank.
- Wake words cost `check` about as much as a blank of those names at the start of every phrase.
- Alternatives that begin with the same words, brackets, part or blank cost about as much as a blank's
  names.
- Alternatives are costly if each has optional words of its own at its start, as `[artist0] song0` does.
  Written as `artist0 song0 | song0`, they're cheap.
- Parts are written out wherever they're used.
- In a contrived file, the time of `check` grows exponentially with the overlapping phrases of a higher
  priority.
- Brackets that are nested 100,000 deep can use up the stack, which stops the program with code 101.
