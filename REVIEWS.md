# Reviews

## 2027-01-09, after wake words (f1e5c13)
I found one slow case, and no wrong answer.

### Bug: `check` takes minutes on a part whose alternatives begin alike
The input is a part that lists 200 devices, each beginning with "the", and 300 phrases that use it:

    awk 'BEGIN {
      printf "<device> = the lamp0"; for (i = 1; i < 200; i++) printf " | the lamp" i; print ""
      for (i = 0; i < 300; i++) print "scene" i ": set <device> to scene" i
    }' > slow
    tmp/main check slow

- **Right:** "300 phrases, no collisions" within seconds. README.md gives about 2 seconds for 300
  phrases that begin alike, and warns of nothing like this. The same sentences take 0.3 s if the list
  is a blank, `{device}`, or if "the" is moved out of the part.
- **Seen:** the right answer, after 140 s. With 100 devices it takes 31 s, or 36 s with `[the] lamp0`.
  The program took as long before wake words.

It takes a large household: 50 devices and 100 phrases take about a second.

### For the owner to decide
I saw each of these. None is counted as a bug, and most are named in README.md or NOTES.md.
- **A wake word can make a good request ambiguous.** With `wake = computer`,
  `{d} = computer lamp | lamp` and `on: {d} on`, "computer lamp on" is ambiguous. `check` says so, but
  no priority on that phrase can settle it, since both readings are its own. This belongs to the open
  question in NOTES.md.
- **A wake word alone can trigger an action.** With `wake = hey | hey house` and `status: house`,
  "hey house" is understood as `status`, and `check` passes. The ticket says that it's unknown alone,
  but also that "hey" is passed over.
- **A slip in a wake line can be accepted.** `wake == hey house` makes the wake word "= hey house", and
  `wake := hey` makes a phrase. `check` passes, and requests with the wake word stay unknown.
- **A request can exit with 0 and not be understood.** `match FILE set -h` prints the usage, as does
  `--help` anywhere among the words. `match FILE -- set -h` and standard input are safe.
- **An unknown request hides an ambiguous one** in the exit code of several, since 3 is above 1.
- **A note can become words, and words a note.** `a: lights off #2 is by the bed` doesn't collide with
  `b: lights off`. `on: turn on lamp # 2` is triggered by "turn on lamp".
- **A comma in a pattern is dropped,** though it's refused in a list. `a: (turn, switch) on` matches
  only "turn switch on", so it doesn't collide with `b: turn on`. `{n} = 1,2` is one name.
- **Phrases that look the same may not collide,** if one has U+FE0F, U+061C or a closing `。`. Nor do
  `IŞIK` and `ışık`.

### What I tried
- 9,000 random files against a separate model that lists every sentence. They mixed parts, ranges,
  blanks within blanks, nicknames, presets, priorities and overlapping wake words, in varied case,
  spacing and line ends. The collisions, shortest sentences, verdicts, printed readings and exit codes
  all agreed.
- About 100 files by hand: odd wake lines and lines that resemble them, ranges, brackets, comments,
  accents, extreme priorities, loops, UTF-16 and an empty file.
- Requests with dashes or bad UTF-8, closed input, a full disk, a slow pipe (each answer comes at once),
  and the program piped into itself.
- Large files: 30,000 names, 1,000 phrases that outrank one pair, and 12 optional blanks. On four runs
  with no wake line, the program was about as fast as before wake words.

## 2027-01-09, a second look (ad5954b)
I found no new bug.

### More on the slow case above, which is still open
It costs memory too, and two phrases are enough. With `<song> = the song0 | the song1 | …`,
`play: play <song>` and `loud: play <song> loudly`, `check` takes 500 MB for 2,000 songs, and 2 GB and
5 s for 4,000. As a blank, `{song}`, the 4,000 take 19 MB and under 0.1 s.

### For the owner to decide
I saw each of these, and none is in the list above. None breaks a rule in README.md or NOTES.md.
- **Some slips in a range are read as words.** With `<level> = 0…100`, `dim: dim to <level>` and
  `half: dim to 50`, `check` passes and "dim to 40" is unknown. The same goes for `0.. 100` in a part,
  though `0..100` there is refused. In a blank's list, `0-100`, `0% ... 100%` and `1 | 2 | ... 100` are
  accepted as plain names.
- **A heading after the colon is read as words.** With `a: priority 2: lights on` and `b: lights on`,
  `check` passes and "lights on" triggers `b`. So it does with `a: lights on priority 2`. Two phrases on
  one line, `on: lights on; off: lights off`, are one phrase.
- **A full-width comma or bar doesn't set names apart, and isn't refused.** `{room} = hall，kitchen` and
  `hall ｜ kitchen` are each one name, so `on: light {room}` doesn't collide with `b: light hall`.
- **An empty request can exit with 0.** README.md advises scripts to use `--` or standard input. But a
  blank line there prints nothing and exits with 0, and so does `match FILE -- $heard` if `$heard` is
  empty, unquoted, and there's no input. `match FILE ""` is unknown, with 3.
- **One line that isn't UTF-8 ends `match`,** with 2, and the good requests after it get no answer. That
  would stop a speaker that's piped into it. The message doesn't say which line it was.
- **A running `match` doesn't see an edit to its file.** It keeps the old phrases until it's restarted,
  so a request that has become ambiguous is still understood.
- **Long lists and many priorities can cost over a minute, or a gigabyte.** Two phrases of one action that
  swap two blanks of 30,000 names take 78 s. One such blank in 100 phrases takes 1.1 GB. This contrived
  file of 34 lines takes 80 s:

      awk 'BEGIN {
        printf "<w> = w0"; for (i = 1; i < 30; i++) printf " | w" i
        print "\n<few> = [<w>] [<w>] [<w>] [<w>]\na: <w> <w> <w> <w> <w>\nb: <w> <w> <w> <w> <w>"
        for (i = 0; i < 30; i++) print "k" i " priority " i + 1 ": <few> w" i " <few>"
      }'

### What I tried
- 19,000 damaged copies of the example file, with stray marks, cuts and repeated lines, and 1,000 random
  files of 15 to 45 overlapping phrases with many priorities. None crashed, and invisible characters
  changed no output. For the 6,000 that were accepted, `match` agreed with `check` on the sentences
  that it printed, and shuffling the lines changed no count, verdict or sentence's length.
- About 70 files by hand: ways to type a priority, a range or a separator, names with `=`, `%` or dots,
  misplaced presets, and odd line ends.
- The file as a link, a loop of links, a pipe, a folder and standard input, and under a name that has a
  dash, an invisible character or bad UTF-8. Requests with `--` and negative numbers.
- About 40 large files: music libraries, shopping lists, timers, filler words, a fallback, and layers of
  priorities. Two million requests on standard input took 7 s, and memory stayed at 13 MB.
