#!/bin/sh
# Tests the built program, $PROGRAM, with real processes, signals and files. It runs in an empty
# folder.
. "$(dirname "$0")/common.sh"

options='--workers 2 --notify ./notify'

# lists SHOT PATTERN: whether the shot's status has a line that matches.
lists() { "$PROGRAM" status "$1" > listing && grep -qE "$2" listing; }
is_gone() { ! grep -qs '^State:.*[RSD] (' "/proc/$1/status"; }

# Each scene is a shell script that's given the frame and the file to write.
cat > render <<'END'
#!/bin/sh
exec sh "$@"
END
cat > notify <<'END'
#!/bin/sh
echo "to $1: $2" >> mailbox
END
chmod +x render notify
mkdir scenes
echo 'echo "frame $1" > "$2"' > scenes/quick
echo 'echo half > "$2"; echo "out of memory" >&2; kill -KILL $$' > scenes/crashes
echo 'echo half > "$2"; sleep 100 &' > scenes/forks
echo '( echo half > "$2"; sleep 3; exit 1 ) &' > scenes/hasty
echo 'ln -s /etc/passwd "$2"' > scenes/links
echo 'sleep 1; echo "frame $1" > "$2"' > scenes/second
echo 'trap "" TERM; echo $$ > pid.new; mv pid.new pid; sleep 100' > scenes/stubborn
cat > scenes/stalls <<'END'
echo half > "$2"
if [ ! -e go ]; then sleep 100 & echo $! > pid.new; mv pid.new pid; wait; fi
echo whole > "$2"
END

# A program that isn't there is refused before the queue's folder is made.
for programs in '--render ./nothing' '--render ./render --notify ./nothing'; do
  code=0
  "$PROGRAM" serve $programs --scenes scenes 2> refusal || code=$?
  test $code = 2
  test "$(cat refusal)" = "frames: can't run ./nothing: no such file or folder"
  test ! -e q
done

start_daemon $options
test "$(stat -c %a q/socket)" = 660
if "$PROGRAM" serve --render ./render --scenes scenes; then echo "a second daemon started"; exit 1; fi

# Only a whole frame is finished.
for scene in quick crashes forks hasty links; do
  "$PROGRAM" submit $scene $scene --frames 7 --by 1h
done
wait_for lists quick '^7 +finished'
wait_for lists crashes '^7 +failed .*signal 9'
wait_for lists forks '^7 +failed .*left a process'
wait_for lists hasty '^7 +(finished|failed)'
lists hasty '^7 +failed .*the render command left a process running'
test "$("$PROGRAM" notices | grep -c 'hasty v1 .*left a process running')" = 1
"$PROGRAM" reel dailies hasty 2>&1 | grep -q "no finished frame to show"
wait_for lists links '^7 +failed .*wrote no frame'
test "$(find q/frames ! -type d)" = q/frames/quick/v1/quick.0007.exr
test "$(cat q/frames/quick/v1/quick.0007.exr)" = "frame 7"
grep -q "out of memory" q/logs/crashes/v1/crashes.0007.log

# A render, and all that it started, ends with its version.
"$PROGRAM" submit walk stalls --frames 1 --by 1h
wait_for test -e pid
"$PROGRAM" submit walk quick --frames 1 --by 1h
wait_for is_gone "$(cat pid)"
wait_for lists walk '^1 +finished'
test ! -e q/frames/walk/v1
rm pid

# One that ignores SIGTERM is killed, however busy the daemon is kept meanwhile.
is_gone_while_busy() { "$PROGRAM" status > listing && is_gone "$1"; }
"$PROGRAM" submit jump stubborn --frames 1 --by 1h
wait_for test -e pid
"$PROGRAM" remove jump
wait_for is_gone_while_busy "$(cat pid)"
rm pid

# A render also ends with the daemon, and the next daemon renders its frame again.
"$PROGRAM" submit run stalls --frames 1 --by 1h
for signal in TERM KILL; do
  wait_for test -e pid
  kill -$signal $daemon
  wait $daemon || true
  wait_for is_gone "$(cat pid)"
  test ! -e q/frames/run
  rm pid
  if [ $signal = KILL ]; then touch go; fi
  start_daemon $options
done
wait_for lists run '^1 +finished'
test "$(cat q/frames/run/v1/run.0001.exr)" = whole

# A shutdown signals every process, and the daemon may be the last to notice. No frame fails for it.
echo 'if [ ! -e back ]; then echo $$ > pid.new; mv pid.new pid; exec sleep 100; fi; echo 1 > "$2"' > scenes/cut
"$PROGRAM" submit cut cut --frames 1 --by 1h
wait_for test -e pid
touch back
kill "$(cat pid)" $daemon
wait $daemon || true
start_daemon $options
wait_for lists cut '^1 +(finished|failed)'
lists cut '^1 +finished'

# A frame that's still running at the deadline is reported, with no request to wake the daemon.
echo 'sleep 100' > scenes/hangs
"$PROGRAM" submit poster hangs --frames 1 --by 3s
wait_for grep -qs "poster v1: .*won't be done by the deadline" mailbox
lists poster 'every frame, late'
"$PROGRAM" remove poster

# Two workers can't render 4,000 one-second frames in a quarter of an hour, so the owner is told.
"$PROGRAM" submit crowd second --frames 1-4000 --by 15m
wait_for grep -qs "^to $(id -un): crowd v1: .*every fourth frame" mailbox
lists crowd '^2 +skipped'
