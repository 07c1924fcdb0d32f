# Steps that the scripts share. With no #! line, this isn't run as a test.

# `kill_after COUNT PATTERN` waits until the latest background run has written that many matching
# lines to the file "out", and kills it. It fails if the run ended in any other way.
kill_after() {
  pid=$!
  while kill -0 $pid && [ "$(grep -c "$2" out)" -lt "$1" ]; do sleep 0.01; done
  kill -9 $pid
  code=0
  wait $pid 2> /dev/null || code=$?
  [ $code = 137 ]
}

# `readme_block HEADING N` prints the Nth indented block after that heading of README.md.
readme_block() {
  awk -v heading="## $1" -v wanted="$2" '
    $0 == heading { found = 1 }
    !found || !/^    / { inside = 0; next }
    !inside { inside = 1; count++ }
    count == wanted { print substr($0, 5) }' "$(dirname "$0")/../README.md"
}
