# Frames by Morning

A render queue for one Linux machine. It samples each shot to predict its cost, and then decides which shots can be finished before their review and which get every second or fourth frame.

## Try it
Build it with `stet build`, which writes tmp/main, and put that on your PATH as `frames`. Then, in an empty folder:

    mkdir scenes && echo 1 > scenes/demo
    printf '#!/bin/sh\nsleep "$(cat "$1")" && echo "frame $2" > "$3"\n' > render && chmod +x render

    export FRAMES_QUEUE=queue
    frames serve --render ./render --scenes scenes --workers 2 &
    sleep 1

    frames submit hero demo --frames 1-40 --by 50s --every-frame
    frames submit walk demo --frames 1-48 --by 50s --priority 60
    frames submit crowd demo --frames 1-72 --by 50s --priority 10
    sleep 50
    frames status
    frames notices
    kill $!

That's 160 one-second frames and 100 seconds to render them in, so `hero` is finished, `walk` gets every second frame and `crowd` every fourth.

## For animators
| Command | What it does |
|-|-|
| `submit SHOT SCENE --frames 1001-1240 --by 09:00` | Queues a shot, or replaces it with a new version. SCENE is a path inside the daemon's folder of scenes. `--priority` is 0 to 100, where higher is more important, and `--every-frame` rules out thinning |
| `status`, `status SHOT` | Lists the shots, or each frame of one as finished, running, waiting, failed or skipped |
| `notices` | Shows when your shots were thinned, restored or found to be late, and why frames failed |
| `amend SHOT` | Changes `--by`, `--priority`, `--every-frame` or `--may-thin`, and keeps the frames. A later deadline fills in skipped ones, and has a late shot judged afresh |
| `retry SHOT` | Renders its failed frames again |
| `remove SHOT` | Takes it off the queue, and leaves its files |

Name the queue's folder with `--queue` or FRAMES_QUEUE. Frames go in frames/SHOT/vN/ there, and what each render printed in logs/SHOT/vN/. Don't save over a scene that's queued: its remaining frames fail until you submit it again.

The exit code is 1 if the daemon refused, 2 for a wrong command line, and 3 if there was no reply.

## For the operator
- **`--render PROGRAM`** is run as `PROGRAM SCENE FRAME OUTPUT`, as the daemon's user. It has to write OUTPUT, exit with 0 only if the frame is whole, and leave nothing running. OUTPUT ends in `--extension`, which is exr by default.
- **`--timeout 2h`** fails a frame that hangs. Without it, such a frame keeps its worker.
- **`--notify PROGRAM`** is run as `PROGRAM USER MESSAGE` for each notice, to mail it or post it to a chat.
- **The socket** is open to its group, so give the queue's folder the animators' group and mode 2750. Most renderers run code from a scene, so trust that group as you do the daemon's user. Only a shot's owner, the daemon's user and root can change a shot.
- **Stop the daemon** with SIGTERM. After that, a kill or a power cut, the next one renders again the frames that were running.

Other programs can use the socket too. Each connection carries one line of JSON each way, as src/protocol.stet declares.

## How it decides
Each shot starts with up to eight widely spaced frames, and then the gaps are halved, so no sample is wasted if it's thinned. A frame's time is estimated from the nearest timed frames on either side. Nobody can know how long a frame will take while none of its shot's frames has been timed, so the queue guesses: it expects such a frame to keep its worker for as long again as it has run so far. Every shot is first given what it needs for review, which is every fourth frame, or all of them with `--every-frame`. The rest of the night goes to the most important shots first. The plan is made again as frames finish, so a thinned shot can get its frames back.

A shot is late if a frame of its planned spacing is still running or waiting at its deadline, and sooner than that if the estimates say that the least it needs won't fit. `status` then says "late" until those frames have ended, and its owner gets a notice. No render is stopped for a deadline. NOTES.md has the finer rules.

## What's proved
- A shot's listing has each frame of its range once, in order, with one of the five statuses.
- A shot that needs every frame has no skipped frame, and no shot skips its first frame or every fourth one after it.
- A shot only has skipped frames if it also has a notice of that spacing, and each new plan that changes the spacing adds one.
- When a shot is looked at after its deadline, it's found late if a frame of its planned spacing is running or waiting. That look finds it late in no other case, and leaves its spacing alone. That the daemon looks at every shot in time is only tested.
- A render only counts as finished if it exited with 0, left no process behind and had no problem found with its scene, and its file was regular, wasn't empty and has been durably renamed.
- A frame only becomes finished when a render of that frame and that version of the shot does, or when it's read back from the journal. It stays finished until the shot is replaced or removed. A new version has a higher number than the one it replaces, and no finished frames.
- A request to replace, amend, retry or remove a shot is refused unless it's from the owner or the operator.
- While the daemon serves, a change is written to the journal before it's applied.

## What's only tested
- The estimates, the order of frames and the planner: that what's promised fits, also beside frames that run long, that a shot isn't thinned needlessly or for a less important one's extra frames, and that simulated nights end with something to watch. A deadline can still be missed if the estimates are wrong.
- That a missed deadline is listed and told in time, and only once, and that a later deadline is judged afresh.
- The event loop that joins the proved parts, the layout of what's printed, noticing a changed scene, and sending notices.
- Recovery from kills, power cuts and disk errors, on a simulated machine. test/ also runs real processes and signals, and a full queue.
- Telling who a caller is, and that only with a single account.
