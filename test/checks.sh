# The checks that the scripts share. Each says what went wrong, and ends the script.
# A script starts in an empty folder of its own, with the built program's path in $PROGRAM.

fail() {
  printf '%s\n' "$*"
  exit 1
}

# Some outputs are many megabytes, so a message shows only the start of one.
start_of() { head -c 1000 "$1"; }

# expect_exit CODE COMMAND... saves what the command prints in the files out and err.
expect_exit() {
  expected_code=$1
  shift
  code=0
  "$@" > out 2> err || code=$?
  [ "$code" = "$expected_code" ] ||
    fail "$(echo "$*" | cut -c -200): expected exit code $expected_code, but got $code: $(start_of err)"
}

# expect_text FILE TEXT
expect_text() {
  grep -qF -- "$2" "$1" || fail "expected '$2' in $1, but got: $(start_of "$1")"
}
