# Notes

## Open questions about the spec
None.

## Rules that must always hold
1. Every collision that I'm shown really matches both of its phrases.
2. If a sentence could mean two things, the check tells me, with a sentence as short as any.
3. A request with two different meanings is called ambiguous, unless a priority that I stated
   settles it. The program never guesses.
4. A request that fits one of my phrases is recognized, and no other request is.
5. A name of several words stays whole: a blank never takes a part of one.
6. A pattern that refers to itself, directly or through others, is rejected.
7. A `#` in an accepted file begins a comment, is inside one, or stands directly before a digit.
8. Putting the invisible characters that README.md lists anywhere in a file or a request changes no
   answer, exit code or line number.
9. However a blank gets filled, by a name, a nickname or a preset, it's with one whole name from its
   own list.
10. `check` fails just when some request would be ambiguous, with nicknames, presets and wake words too.
11. Nothing is passed over but one whole wake word from my file, at the start of a request.
12. No accepted file has one of the slips that README.md lists: a misplaced priority or colon, a
    mistyped range, or a comma that joins alternatives.
13. Every other file keeps its collisions, its meanings and its speed.
14. Every request on standard input is answered, whatever bytes came before it.

## Other rules
The owner has decided these:
- One action with its blanks filled in two ways has two meanings. Such a request is ambiguous, and
  such a sentence is a collision, even within one phrase.
- A settled collision is listed, and doesn't fail the check.
- A blank takes only the names on its list, each said as itself or by a nickname.
- Whether a name was said, nicknamed or preset makes no difference to a meaning, and settles nothing.
- "Settled" is about one pair. A tie above that pair is reported as a pair of its own.
- `{hour}:{minute}` and `00..59` are refused, so a time such as "7:30" has to be listed as a name.
- Where a wake word begins a phrase, a name or another wake word, each reading counts. A wake word
  that a phrase also matches is understood alone.
- A file's size has no limit. README.md says what large files cost.

The rest are as built:
- A shortest sentence is one with the fewest words said, counting those of a wake word. Which of
  several is shown isn't promised.
- A pair of phrases is reported once, in the file's order. A sentence that no priority settles is
  shown if the pair has one, even if a third phrase settles a shorter one.
- A longer name, or a phrase with fewer blanks, never wins by itself. Only a priority does.
- A priority is any whole number that fits in 64 bits, so a negative one makes a fallback.
- Two phrases that give the same action and the same names agree, wherever the names stand. A blank
  that one fills, from the sentence or by a preset, and the other doesn't is a difference.
- If several of a request's best readings agree, one is shown, and which isn't promised. So it may be
  one that uses a nickname or a preset, though another says the name itself, or one that takes a wake
  word for its phrase's own words, though another passes it over.
- Nicknames don't chain. If `den` is a name, and also a nickname of `hall`, then the nicknames of `den`
  don't fill the blank with `hall`.
- In `{BLANK = NAME}`, NAME is all that follows the first `=`. A preset needs no space around it.
- Words are compared without regard to case, or to how an accent or an apostrophe was typed
  (``' ’ ‘ ʼ ´ ` ＇``). Double quotes, `¿` and `¡` are dropped on either side of a word, and
  `. , ; : ! ? …` after it. `%` is a word by itself. All else counts, so "-5", "05" and "five"
  aren't "5".
- The names of actions, parts and blanks have letters, digits, `_` and `-`, and ignore case.
- A file's lines end with LF, CR LF, CR, a vertical tab, U+0085, U+2028 or U+2029. On standard input,
  only LF or CR LF ends a request.
- A file is refused as a whole, with the line of one mistake, even if that's in an unused definition.
  Mistakes include a phrase whose every word is optional, an empty alternative, brackets inside a word
  (`light[s]`, `{hour}:{minute}`), and a range outside a blank's list.
- The digits around a colon or a comma, and those of a number in a slip, are 0 to 9. After `priority`,
  a whole number is any digits, with or without a sign. Punctuation that's dropped doesn't set the two
  apart, so `priority, 2` is refused too.
- Only `|` sets names, nicknames or wake words apart, so a comma or a semicolon inside one is
  refused. The exception is a single comma between digits, so `1,000` and `1,2` are each one name.
- A comma ends an alternative if only spaces and dropped punctuation follow it there. One that does
  isn't counted in its word, so `(1,000, | 2)` is accepted. In a pattern, the Greek question mark,
  U+037E, counts as a semicolon.
- A proper range is written like `0..100`, with no spaces or leading zeros. For minutes, list `00` to
  `09` one by one, and then `10..59`. In a list, `0. .100` is refused too.
- Stray dots are refused in a nickname, a wake word and the NAME of `{BLANK = NAME}` too.
- The two numbers that a dash can't join may have a sign, a point or a comma, so `-5 - 5` and
  `0.5-1.5` are refused as names.
- On standard input, blank lines are skipped.
- Each byte of a request that isn't UTF-8 is printed as one U+FFFD, but doesn't match a U+FFFD in a
  phrase.
- A file's name is used as it's given, with any invisible characters.
- Control characters are printed as U+FFFD.
