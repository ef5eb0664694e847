#!/bin/sh
# Checks that a frame finishes just if its render has no process left half a second after it exits,
# however that process was started and however it ends. The simulated machine has no process trees,
# so this runs the built program, $PROGRAM, in an empty folder.
. "$(dirname "$0")/common.sh"

# Each scene is a bash script that's given the frame and the file to write.
printf '#!/bin/sh\nexec bash "$@"\n' > render
chmod +x render
mkdir scenes

start_daemon --workers 8

# submit NAME SCRIPT
submit() {
  echo "$2" > "scenes/$1"
  "$PROGRAM" submit "$1" "$1" --frames 1 --by 1h > reply
}

shots=0
for start in '%s &' '( %s & )' 'setsid %s &' 'nohup %s <&- >&- 2>&- & disown' 'exec > >(%s)'; do
  for seconds in 1 3 7; do
    for ending in 'exit 0' 'exit 1' 'kill -KILL $$'; do
      shots=$((shots + 1))
      submit "left$shots" "echo half > \"\$2\"; $(printf "$start" "sh -c 'sleep $seconds; $ending'")"
    done
  done
done

submit waits '( sleep 1; echo whole > "$2" ) & wait'
submit tees 'exec > >(tee -a render.log); echo rendering; echo whole > "$2"'
submit brief 'echo whole > "$2"; sleep 0.05 &'

has_ended() { "$PROGRAM" status "$1" > listing && grep -qE '^1 +(finished|failed)' listing; }

# ends_as SHOT PATTERN
ends_as() {
  wait_for has_ended "$1"
  if ! grep -qE "^1 +$2" listing; then cat "scenes/$1" listing; exit 1; fi
}

for at in $(seq $shots); do ends_as "left$at" 'failed +the render command left a process running'; done
for shot in waits tees brief; do ends_as $shot finished; done
test "$(cat q/frames/*/v1/* | uniq)" = whole

# A render that's stopped has longer than that to clean up, as do the processes that it started.
submit tidy '( trap "sleep 2; touch tidied; exit" TERM; touch began; sleep 100 ) & wait'
wait_for test -e began
"$PROGRAM" remove tidy
wait_for test -e tidied
