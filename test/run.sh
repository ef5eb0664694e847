#!/bin/sh
# Tests the built program, $PROGRAM, with a real socket. It runs in an empty folder.
set -eu
export FRAMES_QUEUE=q

# wait_for TEST...: waits up to 30 seconds for the test to pass.
wait_for() {
  for _ in $(seq 300); do
    if "$@"; then return; fi
    sleep 0.1
  done
  echo "still not true: $*"
  exit 1
}

mkdir scenes
echo 1 > scenes/a.scene
"$PROGRAM" serve --render true --scenes scenes 2> daemon.log &
daemon=$!
trap 'kill $daemon 2> /dev/null || true' EXIT
wait_for grep -q listening daemon.log
test "$(stat -c %a q/socket)" = 660

"$PROGRAM" submit a a.scene --frames 1-9 --by 1h | grep -q 'version 1'
