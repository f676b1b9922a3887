# The checks that the scripts share. Each says what went wrong, and ends the script.
# A script starts in an empty folder of its own, with the built program's path in $PROGRAM.

fail() {
  printf '%s\n' "$*"
  exit 1
}

# Some outputs are many megabytes, so a message shows only the start of one.
start_of() { head -c 1000 "$1"; }

# expect_exit CODE COMMAND... saves what the command prints in the files out and err.
expect_exit() {
  expected_code=$1
  shift
  code=0
  "$@" > out 2> err || code=$?
  [ "$code" = "$expected_code" ] ||
    fail "$(echo "$*" | cut -c -200): expected exit code $expected_code, but got $code: $(start_of err)"
}

# expect_text FILE TEXT
expect_text() {
  grep -qF -- "$2" "$1" || fail "expected '$2' in $1, but got: $(start_of "$1")"
}

# expect_line FILE LINE
expect_line() {
  grep -qxF -- "$2" "$1" || fail "expected the line '$2' in $1, but got: $(start_of "$1")"
}

# expect_match FILE PATTERN
expect_match() {
  grep -q -- "$2" "$1" || fail "expected a line like '$2' in $1, but got: $(start_of "$1")"
}

# expect_count FILE PATTERN COUNT
expect_count() {
  count=$(grep -c -- "$2" "$1" || true)
  [ "$count" = "$3" ] || fail "expected $3 lines like '$2' in $1, but got $count"
}

# expect_same FILE EXPECTED_FILE
expect_same() {
  cmp -- "$1" "$2" || fail "expected $1 to be: $(start_of "$2")" "but got: $(start_of "$1")"
}

# expect_odd_one_out FILE FILE ODD_FILE [OPTION]... groups them, and only the first two may match.
expect_odd_one_out() {
  cat > expected <<END
3 submissions in 2 groups

Group 1: 2 submissions
  $1
  $2

Group 2: 1 submission
  $3
END
  expect_exit 0 "$PROGRAM" groups "$@"
  expect_same out expected
}
