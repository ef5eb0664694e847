#!/bin/sh
# Makes reels of 50,000 pictures from one frame, which is more links than ext4 lets a file have, and
# kills the daemon during one. It runs the built program, $PROGRAM, in an empty folder.
. "$(dirname "$0")/common.sh"

# A reel has to be caught while it's being made.
poll_interval=0.02

has_finished() { test "$("$PROGRAM" status "$1" | grep -cE '^[0-9]+ +finished')" = "$2"; }

# has_begun VERSION
has_begun() { test -e q/drafts/*/dailies.00001.exr || test -e "q/reels/dailies/$1"; }

check_whole() {
  test "$(find -L "$1" -name 'dailies.?????.exr' -type f -size 10000000c | wc -l)" = 50000
  test "$(tail -n 1 "$1/cut.txt")" = "50000 long v1 50000 1"
  cmp picture "$1/dailies.50000.exr"
}

cat > render <<'END'
#!/bin/sh
exec sh "$@"
END
chmod +x render
mkdir scenes
head -c 10000000 /dev/urandom > picture
echo 'echo "$1" > "$2"' > scenes/hero
echo 'if [ "$1" = 1 ]; then cp picture "$2"; else exec sleep 600; fi' > scenes/long

start_daemon
"$PROGRAM" submit hero hero --frames 1-4 --by 24h
wait_for has_finished hero 4
"$PROGRAM" submit long long --frames 1-50000 --by 8h
wait_for has_finished long 1

if "$PROGRAM" reel dailies long hero; then echo "the reel is too long"; exit 1; fi

for version in v1 v2 v3; do
  used=$(du -sm q | cut -f1)
  timeout 10 "$PROGRAM" reel dailies long &
  client=$!
  wait_for has_begun $version
  timeout 2 "$PROGRAM" status
  wait $client
  test $(($(du -sm q | cut -f1) - used)) -lt 50
done

"$PROGRAM" reel dailies long &
wait_for has_begun v4
kill -KILL $daemon
wait
start_daemon
"$PROGRAM" reel dailies long

# Whoever can read the frames can read a reel.
frames=q/frames/long/v1
for reel in q/reels/dailies/*; do
  test "$(stat -Lc %a:%g "$reel" "$reel/dailies.50000.exr" "$reel/cut.txt")" \
    = "$(stat -c %a:%g $frames $frames/long.0001.exr $frames/long.0001.exr)"
done

kill $daemon
wait
rm -r q/frames
mv q moved
for reel in moved/reels/dailies/*; do check_whole "$reel"; done
