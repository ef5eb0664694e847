#!/bin/sh
# Fills the queue to its limits, 2,000 shots and a million frames, and checks that it still renders,
# lists every frame and restarts. It runs the built program, $PROGRAM, in an empty folder.
. "$(dirname "$0")/common.sh"

cat > render <<'END'
#!/bin/sh
while [ ! -e go ]; do sleep 0.1; done
echo "$2" > "$3"
END
chmod +x render
mkdir scenes
touch scenes/a

start_daemon --workers 4
seq 1999 | xargs -P 8 -I N "$PROGRAM" submit sN a --frames 1 --by 10hNs > /dev/null
"$PROGRAM" submit long a --frames 1-998001 --by 8h
if "$PROGRAM" submit more a --frames 1 --by 8h; then echo "the queue took too much"; exit 1; fi

touch go
sleep 5
kill -KILL $daemon
wait $daemon || true
start_daemon --workers 4
test "$("$PROGRAM" status | wc -l)" = 2001
test "$("$PROGRAM" status long | grep -cE '^[0-9]+ +(finished|running|waiting|skipped)')" = 998001
test -n "$(ls q/frames)"
