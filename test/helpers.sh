# Steps that the scripts share. With no #! line, this isn't run as a test.

# `kill_after COUNT PATTERN` waits until the latest background run has written that many matching
# lines to the file "out", and kills it. It fails if the run ended in any other way.
kill_after() {
  pid=$!
  while kill -0 $pid && [ "$(grep -c "$2" out)" -lt "$1" ]; do sleep 0.01; done
  kill -9 $pid
  code=0
  wait $pid 2> /dev/null || code=$?
  [ $code = 137 ]
}
