#!/bin/sh
# Tests the output and exit codes of the built program.
set -eu
. "$(dirname "$0")/expect.sh"

cat > lights <<'END'
{room} = hall | living room
dim: turn the {room} [light] down
lower: turn the hall down
END

expect_exit 0 "$PROGRAM" match lights turn the living room down
expect_text out 'dim (line 2): turn the {room = living room} down'
expect_exit 1 "$PROGRAM" match lights turn the hall down
expect_exit 3 "$PROGRAM" match lights turn the living down

# Real bytes that aren't UTF-8, the last two of them the start of one character.
damaged=$(printf 'caf\351 on \342\202')
expect_exit 3 "$PROGRAM" match lights "$damaged"
mv out expected
printf '%s\n' "$damaged" 'turn the living room down' > requests
expect_exit 3 "$PROGRAM" match lights < requests
expect_text out "$(cat expected)"
expect_text out 'understood: "turn the living room down"'

expect_exit 1 "$PROGRAM" check lights
expect_text out 'ambiguous: "turn the hall down"'

expect_exit 2 "$PROGRAM" match missing hello
expect_text err 'no such file or folder'

expect_exit 0 "$PROGRAM" --help
expect_text out usage
