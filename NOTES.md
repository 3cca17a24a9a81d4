# Notes

## Rules that must always hold
1. Every collision that I'm shown really matches both of its phrases.
2. `check` fails just when some request would be ambiguous. If a sentence could mean two things, it
   tells me, with a sentence as short as any. That holds with nicknames, presets and wake words too.
3. A request with two different meanings is called ambiguous, unless a priority that I stated
   settles it. The program never guesses.
4. A request that fits one of my phrases is recognized, and no other request is. Nothing in it is
   passed over but one whole wake word from my file, at its start.
5. However a blank gets filled, by a name, a nickname or a preset, it's with one whole name from its
   own list, and never with a part of one.
6. A pattern that refers to itself, directly or through others, is rejected.
7. No accepted file has one of the slips that README.md lists: a misplaced priority or colon, a
   mistyped range, or a comma that joins alternatives. Each of its `#`s begins a comment, is inside
   one, or stands directly before a digit.
8. Putting the invisible characters that README.md lists anywhere in a file or a request changes no
   answer, exit code or line number.
9. Every request on standard input is answered, whatever bytes came before it.

## Other rules
These are the rules that neither SPEC.md nor README.md gives.

### Meanings and collisions
- A phrase collides with itself if one sentence can fill its blanks in two ways.
- Two phrases that give the same action and the same names agree, wherever the names stand. A blank
  that one fills, from the sentence or by a preset, and the other doesn't is a difference.
- Only a priority settles a request. A longer name, a name that's said as itself, or a phrase with
  fewer blanks never wins without one.
- A priority is any whole number that fits in 64 bits, so a negative one makes a fallback.
- A shortest sentence is one with the fewest words said, counting those of a wake word. Which of
  several is shown isn't promised.
- If several of a request's best readings agree, one is shown, and which isn't promised. So it may be
  one that uses a nickname or a preset, though another says the name itself, or one that takes a wake
  word for its phrase's own words, though another passes it over.
- Where a wake word begins a name, both readings count, as they do where it begins a phrase.
- Nicknames don't chain. If `den` is a name, and also a nickname of `hall`, then the nicknames of `den`
  don't fill the blank with `hall`.

### Words
- Words are compared without regard to how an accent or an apostrophe was typed (``' ’ ‘ ʼ ´ ` ＇``).
  `¿` and `¡` are dropped on either side of a word, as double quotes are. `%` is a word by itself. All
  that isn't dropped counts, so "-5", "05" and "five" aren't "5".
- Each byte of a request that isn't UTF-8 is printed as one U+FFFD, but doesn't match a U+FFFD in a
  phrase. Control characters are printed as U+FFFD too.
- On standard input, only LF or CR LF ends a request, and blank lines are skipped.

### Files
- A file's name is used as it's given, with any invisible characters.
- A file's lines end with LF, CR LF, CR, a vertical tab, U+0085, U+2028 or U+2029.
- A file is refused as a whole, with the line of one mistake, even if that's in an unused definition.
  Mistakes include a phrase whose every word is optional, and an empty alternative.
- The names of actions, parts and blanks have letters, digits, `_` and `-`, and ignore case.
- In `{BLANK = NAME}`, NAME is all that follows the first `=`. A preset needs no space around it.
- A proper range is written like `0..100`, with no spaces or leading zeros, so `0. .100` and `00..59`
  are refused in a list. For minutes, list `00` to `09` one by one, and then `10..59`.
- `{hour}:{minute}` has brackets inside a word, as `light[s]` does, and is refused. So a time such as
  "7:30" has to be listed as a name.
- Only `|` sets names, nicknames or wake words apart, so a comma or a semicolon inside one is
  refused. The exception is a single comma between digits, so `1,000` and `1,2` are each one name.

### Slips
- The digits around a colon or a comma, and those of a number in a slip, are 0 to 9.
- After `priority`, a whole number is any digits, with or without a sign. Punctuation that's dropped
  doesn't set the two apart, so `priority, 2` is refused too.
- A comma ends an alternative if only spaces and dropped punctuation follow it there. One that does
  isn't counted in its word, so `(1,000, | 2)` is accepted. In a pattern, the Greek question mark,
  U+037E, counts as a semicolon.
- The two numbers that a dash can't join may have a sign, a point or a comma, so `-5 - 5` and
  `0.5-1.5` are refused as names.
