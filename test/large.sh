#!/bin/sh
# Runs the built program on far more than a household would write.
set -eu
. "$(dirname "$0")/expect.sh"

# The 300 phrases differ only in their last word, so each pair has to be walked to its end.
awk 'BEGIN {
  printf "{room} = hall"
  for (i = 0; i < 100; i++) printf " | wing%d corner", i
  print "\n{level} = 0..100"
  for (i = 0; i < 300; i++)
    print "scene" i ": [please] (turn | set) [the] {room} [light] to {level} [percent] for scene" i
  print "odd_one: set the wing99 corner to 100 for scene299"
}' > many

expect_exit 1 "$PROGRAM" check many
expect_line out 'ambiguous: "set the wing99 corner to 100 for scene299"'
expect_line out '301 phrases, 1 collision: 1 ambiguous, 0 settled'

awk 'BEGIN { for (i = 0; i < 1000; i++) print "set wing7 corner to 50 for scene" i % 300 }' \
  | expect_exit 0 "$PROGRAM" match many
test "$(grep -c '^understood' out)" = 1000

# One request of 200,000 words.
awk 'BEGIN { printf "set"; for (i = 0; i < 200000; i++) printf " hall" }' \
  | expect_exit 3 "$PROGRAM" match many

# Two phrases with 2^300 ways to choose their optional words.
awk 'BEGIN {
  for (i = 0; i < 300; i++) optional = optional "[very] "
  print "dim: " optional "dark\nbrighten: " optional "bright"
}' > optional
expect_exit 0 "$PROGRAM" check optional
expect_line out '2 phrases, no collisions'

# Each of 10,000 numbers has five nicknames, and 300 phrases preset one of the numbers. The last
# phrase agrees with another by its preset, and the one before it doesn't.
awk 'BEGIN {
  print "{level} = 0..9999\ndim: dim to {level}"
  for (i = 0; i < 50000; i++) print "{level = " i % 10000 "} = step " i
  for (i = 0; i < 300; i++) print "dim {level = " i "}: scene " i
  print "dim {level = 9998}: dim to step 49999\ndim {level = 9998}: dim to step 49998"
}' > nicknames

expect_exit 1 "$PROGRAM" check nicknames
expect_line out '  dim (line 2): dim to {level = 9999 (step 49999)}'
expect_line out '303 phrases, 1 collision: 1 ambiguous, 0 settled'
expect_exit 0 "$PROGRAM" match nicknames dim to step 49998

# There are 10,000 wake words that begin alike, and just one of them makes two phrases collide.
awk 'BEGIN {
  for (i = 0; i < 10000; i++) print "wake = hey speaker" i
  for (i = 0; i < 30; i++) print "scene" i ": play scene " i
  print "odd_one: hey speaker9999 play scene 29"
}' > wake

expect_exit 1 "$PROGRAM" check wake
expect_line out 'ambiguous: "hey speaker9999 play scene 29"'
expect_line out '31 phrases, 1 collision: 1 ambiguous, 0 settled'

awk 'BEGIN { for (i = 0; i < 10000; i++) print "hey speaker" i " play scene 7" }' \
  | expect_exit 0 "$PROGRAM" match wake
test "$(grep -cxF '  scene7 (line 10008): play scene 7' out)" = 10000

# Lists a part whose alternatives all begin with the same text, as in `the lamp0 | the lamp1`.
alike() {
  awk -v start="$1" -v count="$2" 'BEGIN {
    printf "<device> = %s lamp0", start
    for (i = 1; i < count; i++) printf " | %s lamp%d", start, i
    print ""
  }'
}

# Each of these takes about a second. Trying each pair of alternatives would take minutes.
for start in 'the' '[the]'; do
  alike "$start" 200 > devices
  awk 'BEGIN { for (i = 0; i < 300; i++) print "scene" i ": set <device> to scene" i }' >> devices
  echo 'last: set the lamp199 to scene299' >> devices

  expect_exit 1 timeout 30 "$PROGRAM" check devices
  diff - out <<'END'
ambiguous: "set the lamp199 to scene299"
  scene299 (line 301): set the lamp199 to scene299
  last (line 302): set the lamp199 to scene299

301 phrases, 1 collision: 1 ambiguous, 0 settled
END

  alike "$start" 4000 > songs
  printf 'play: play <device>\nloud: play <device> loudly\n' >> songs
  expect_exit 0 timeout 30 "$PROGRAM" check songs
  expect_line out '2 phrases, no collisions'
done
