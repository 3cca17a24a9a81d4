# Notes

## Open questions about the spec
- **Is one action, with its blanks filled in two ways, two meanings?** The spec speaks both of "two
  different actions" and of "two different meanings". We say yes, since dimming the wrong room is as
  bad as doing the wrong thing. Such a request is ambiguous, and such a sentence is a collision, even
  within one phrase.
- **Is a collision still reported once a priority settles it?** We list it as settled, and it doesn't
  make the check fail.
- **May a blank take any words at all?** The spec calls the patterns finite, so we say no. Each blank
  has a list of names.

## Rules that must always hold
1. Every collision that I'm shown really matches both of its phrases.
2. If a sentence could mean two things, the check tells me, with a sentence as short as any.
3. A request with two different meanings is called ambiguous, unless a priority that I stated
   settles it. The program never guesses.
4. A request that fits one of my phrases is recognized, and no other request is.
5. A name of several words stays whole: a blank never takes a part of one.
6. A pattern that refers to itself, directly or through others, is rejected.
