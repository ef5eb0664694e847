#!/bin/sh
# Checks that a large scene is read once, and holds up nobody else for more than one wait. It runs
# the built program, $PROGRAM, in an empty folder. The scenes are sparse, and take no room.
. "$(dirname "$0")/common.sh"

# has SHOT COUNT STATUS
has() { test "$(timeout 10 "$PROGRAM" status "$1" | grep -cE "^[0-9]+ +$3")" = "$2"; }

cat > render <<'END'
#!/bin/sh
printf x > "$3"
if [ "$2" = 1001 ]; then truncate -s 500G "$1"; fi
END
chmod +x render
mkdir scenes
truncate -s 1G scenes/a
truncate -s 500G scenes/vast
echo red | tee scenes/b > scenes/grows

start_daemon

"$PROGRAM" submit walk a --frames 1-50 --by 10m
within 10 has walk 50 finished

# While one vast scene is being submitted, and a queued one is being read again, a third shot runs
# once the worker has waited its 30 seconds.
"$PROGRAM" submit vast vast --frames 1 --by 10m 2> refusal &
"$PROGRAM" submit grows grows --frames 1001 --by 10m --priority 90
within 10 grep -q "waiting for the scene of grows" daemon.log
timeout 10 "$PROGRAM" submit hero b --frames 1-4 --by 1h
sleep 15
has hero 4 waiting
within 20 has hero 4 finished
has grows 1 waiting

touch scenes/vast
within 10 grep -q "the scene vast can't be read" refusal
