# What the scripts share. Each sources this, and runs the built program, $PROGRAM, in an empty
# folder.
set -eu
export FRAMES_QUEUE=q

poll_interval=0.1

# within SECONDS TEST...: waits for the test to pass.
within() {
  ends=$(($(date +%s) + $1))
  shift
  until "$@"; do
    if [ "$(date +%s)" -ge $ends ]; then
      echo "still not true: $*"
      timeout 10 "$PROGRAM" status | head -n 50
      cat daemon.log
      exit 1
    fi
    sleep $poll_interval
  done
}

wait_for() { within 60 "$@"; }

# start_daemon [OPTION...]: serves with ./render and scenes/, and leaves its process id in $daemon.
start_daemon() {
  : > daemon.log
  "$PROGRAM" serve --render ./render --scenes scenes "$@" 2>> daemon.log &
  daemon=$!
  wait_for grep -q listening daemon.log
}

# However a script ends, its daemon does too.
trap 'kill ${daemon:-} 2> /dev/null || true' EXIT
