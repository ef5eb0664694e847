#!/bin/sh
# Gives a shot the longest range that fits, moves it, kills the daemon and trims it again. It runs
# the built program, $PROGRAM, in an empty folder.
. "$(dirname "$0")/common.sh"

# has_finished SHOT FRAMES
has_finished() {
  "$PROGRAM" status "$1" > listing
  test "$(awk '$2 == "finished" { print $1 }' listing | xargs)" = "$2"
}

cat > render <<'END'
#!/bin/sh
if [ "$2" -gt 6 ]; then exec sleep 600; fi
echo "$2" | tee -a rendered > "$3"
END
chmod +x render
mkdir scenes
touch scenes/a

start_daemon
"$PROGRAM" submit hero a --frames 1-4 --by 8h
"$PROGRAM" submit walk a --frames 1-6 --by 8h
wait_for has_finished hero "1 2 3 4"
wait_for has_finished walk "1 2 3 4 5 6"

if "$PROGRAM" amend walk --frames 1-999997; then echo "the queue took too much"; exit 1; fi
"$PROGRAM" amend walk --frames 1-999996
"$PROGRAM" amend walk --frames 3-999998
kill -KILL $daemon
wait $daemon || true
start_daemon
has_finished walk "3 4 5 6"
test "$(grep -cE '^[0-9]+ ' listing)" = 999996

"$PROGRAM" amend walk --frames 2-5
wait_for has_finished walk "2 3 4 5"
test "$(wc -l < rendered)" = 11
