# What the scripts in this folder share. Each reads it in, and runs in an empty folder.

fail() {
  echo "$1"
  exit 1
}

# Runs the built program with the other arguments, and checks its exit code. What it prints is saved
# in the files out and err.
expect_exit() {
  expected_code=$1
  shift
  code=0
  "$PROGRAM" "$@" > out 2> err || code=$?
  [ "$code" = "$expected_code" ] ||
    fail "$*: expected exit code $expected_code, but got $code: $(cat err)"
}
