# The scripts beside this one read it in. It has no #! line, so it isn't run as a test.

# Runs the built program with these options, for up to a minute, and leaves its output in `output`.
run() {
  options=$*
  timeout 60 "$PROGRAM" "$@" > output || { echo "$options: it failed or timed out"; exit 1; }
}

# Checks that the last run printed this.
expect_text() {
  grep -qF -- "$1" output || { echo "$options: expected '$1', but got: $(tail output)"; exit 1; }
}
