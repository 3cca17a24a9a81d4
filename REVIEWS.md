# Reviews

## 2027-01-09, after wake words (f1e5c13)
I found one slow case, and no wrong answer.

### Bug: `check` takes minutes on a part whose alternatives begin alike
The input is a part that lists 200 devices, each beginning with "the", and 300 phrases that use it:

    awk 'BEGIN {
      printf "<device> = the lamp0"; for (i = 1; i < 200; i++) printf " | the lamp" i; print ""
      for (i = 0; i < 300; i++) print "scene" i ": set <device> to scene" i
    }' > slow
    tmp/main check slow

- **Right:** "300 phrases, no collisions" within seconds. README.md gives about 2 seconds for 300
  phrases that begin alike, and warns of nothing like this. The same sentences take 0.3 s if the list
  is a blank, `{device}`, or if "the" is moved out of the part.
- **Seen:** the right answer, after 140 s. With 100 devices it takes 31 s, or 36 s with `[the] lamp0`.
  The program took as long before wake words.

It takes a large household: 50 devices and 100 phrases take about a second.

### For the owner to decide
I saw each of these. None is counted as a bug, and most are named in README.md or NOTES.md.
- **A wake word can make a good request ambiguous.** With `wake = computer`,
  `{d} = computer lamp | lamp` and `on: {d} on`, "computer lamp on" is ambiguous. `check` says so, but
  no priority on that phrase can settle it, since both readings are its own. This belongs to the open
  question in NOTES.md.
- **A wake word alone can trigger an action.** With `wake = hey | hey house` and `status: house`,
  "hey house" is understood as `status`, and `check` passes. The ticket says that it's unknown alone,
  but also that "hey" is passed over.
- **A slip in a wake line can be accepted.** `wake == hey house` makes the wake word "= hey house", and
  `wake := hey` makes a phrase. `check` passes, and requests with the wake word stay unknown.
- **A request can exit with 0 and not be understood.** `match FILE set -h` prints the usage, as does
  `--help` anywhere among the words. `match FILE -- set -h` and standard input are safe.
- **An unknown request hides an ambiguous one** in the exit code of several, since 3 is above 1.
- **A note can become words, and words a note.** `a: lights off #2 is by the bed` doesn't collide with
  `b: lights off`. `on: turn on lamp # 2` is triggered by "turn on lamp".
- **A comma in a pattern is dropped,** though it's refused in a list. `a: (turn, switch) on` matches
  only "turn switch on", so it doesn't collide with `b: turn on`. `{n} = 1,2` is one name.
- **Phrases that look the same may not collide,** if one has U+FE0F, U+061C or a closing `。`. Nor do
  `IŞIK` and `ışık`.

### What I tried
- 9,000 random files against a separate model that lists every sentence. They mixed parts, ranges,
  blanks within blanks, nicknames, presets, priorities and overlapping wake words, in varied case,
  spacing and line ends. The collisions, shortest sentences, verdicts, printed readings and exit codes
  all agreed.
- About 100 files by hand: odd wake lines and lines that resemble them, ranges, brackets, comments,
  accents, extreme priorities, loops, UTF-16 and an empty file.
- Requests with dashes or bad UTF-8, closed input, a full disk, a slow pipe (each answer comes at once),
  and the program piped into itself.
- Large files: 30,000 names, 1,000 phrases that outrank one pair, and 12 optional blanks. On four runs
  with no wake line, the program was about as fast as before wake words.
