# The checks that the scripts here share. A script runs in an empty folder, and finds the built
# program in $PROGRAM.

# Runs a command, saves what it prints in the files out and err, and checks its exit code.
expect_exit() {
  expected_code=$1
  shift
  code=0
  "$@" > out 2> err || code=$?
  if [ "$code" != "$expected_code" ]; then
    echo "$*: expected exit code $expected_code, but got $code: $(cat err)"
    exit 1
  fi
}

# Checks that a file has some text.
expect_text() {
  grep -qF -- "$2" "$1" || { echo "expected '$2' in $1, but got: $(cat "$1")"; exit 1; }
}

# The same, but the text has to be a whole line.
expect_line() {
  grep -qxF -- "$2" "$1" || { echo "expected the line '$2' in $1, but got: $(head "$1")"; exit 1; }
}
