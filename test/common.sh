# What the shell scripts share.

# Runs the program on a map that has problems, so it has to exit with 1. Each run takes seconds, and
# the time limit is only to catch work that grows as a square, even on a slow and busy machine.
counted() {
  code=0
  timeout 120 "$PROGRAM" "$@" || code=$?
  [ "$code" = 1 ]
}
