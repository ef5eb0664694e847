# Frames by Morning

A render queue for one Linux machine. It samples each shot to predict its cost, and then decides which shots can be finished before their review and which get every second or fourth frame.

## Try it
Build it with `stet build`, which writes tmp/main, and put that on your PATH as `frames`. Then, in an empty folder:

    mkdir scenes && echo 1 > scenes/demo
    printf '#!/bin/sh\nsleep "$(cat "$1")" && echo "frame $2" > "$3"\n' > render && chmod +x render

    export FRAMES_QUEUE=queue
    frames serve --render ./render --scenes scenes --workers 2 &
    sleep 1

    frames submit hero demo --frames 1-40 --by 50s --every-frame
    frames submit walk demo --frames 1-48 --by 50s --priority 60
    frames submit crowd demo --frames 1-72 --by 50s --priority 10
    sleep 50
    frames status
    frames notices
    frames reel dailies
    kill $!

That's 160 one-second frames and 100 seconds to render them in, so `hero` is finished, `walk` gets every second frame and `crowd` every fourth. The reel in queue/reels/dailies/v1 plays all three at their full length.

## For animators
| Command | What it does |
|-|-|
| `submit SHOT SCENE --frames 1001-1240 --by 09:00` | Queues a shot, or replaces it with a new version. SCENE is a path inside the daemon's folder of scenes, and the reply comes once that file has been read. `--priority` is 0 to 100, where higher is more important, and `--every-frame` rules out thinning |
| `status`, `status SHOT` | Lists the shots, or each frame of one as finished, running, waiting, failed or skipped |
| `notices` | Shows when your shots were thinned, restored or found to be late, and why frames failed |
| `amend SHOT` | Changes `--frames`, `--by`, `--priority`, `--every-frame` or `--may-thin`, and keeps the frames. A later deadline fills in skipped ones, and has a late shot judged afresh, as a shorter range does |
| `retry SHOT` | Renders its failed frames again, and the finished ones whose files are missing or empty. So to redo a bad frame, delete it and run this |
| `remove SHOT` | Takes it off the queue, and leaves its files |
| `reel NAME [SHOT...]` | Joins anyone's shots, in that order, into one sequence of pictures with no holes. With none named, it takes those due at most 12 hours before or after now, in the order of `status` |

Name the queue's folder with `--queue` or FRAMES_QUEUE. Frames go in frames/SHOT/vN/ there, and what each render printed in logs/SHOT/vN/.

If a queued scene's contents change, its remaining frames fail. Submit it again, or put the old contents back and `retry`. Touching it costs the frames that are running, which are rendered again once the shot has sat out a second and its scene has been read. If the shot would be next, free workers wait for that, or for the reading after a restart, for 30 seconds at most. But if its scene is touched again before another of its frames finishes, they go to other shots meanwhile. No worker waits for a scene that's missing or can't be read, and its frames fail after five minutes. The files that a scene refers to, such as textures, aren't checked.

The exit code is 1 if the daemon refused, 2 for a wrong command line, and 3 if there was no reply.

### Changing a range
`amend walk --frames 997-1248` trims, extends or moves a shot, which keeps its version, scene, owner, folders and notices. It's refused if the queue would then hold more than 1,000,000 frames.
- A frame that's in both ranges stays finished, failed or running.
- A frame that leaves is no longer listed or put in a new reel, and its render is stopped. Its files stay.
- A frame that joins has yet to be rendered, even if its file is still there from before. The new render replaces that file.

Plans go by the new range, and spacing counts from the new first frame. **So moving a thinned shot's start can cost new renders, unless it moves by a multiple of four.**

### Reels
Each reel is a new folder, reels/NAME/vN/, with NAME.00001.exr and onward, up to 50,000 pictures. A frame shows itself if it's finished and its file, under the daemon's present `--extension`, is regular and isn't empty. Any other is held: it shows the nearest earlier such frame of its shot, or else the first. A shot with none is left out. In cut.txt, `6 walk v1 1002 1001` says that picture 6 is frame 1002 of `walk`, version 1, and shows frame 1001.

The pictures are hard links to the frames. So they take no room, and a reel still plays if the queue's folder is moved, or its frames are deleted, rendered again, replaced or removed. **But writing into a frame's file changes every reel that shows it,** and writing into a picture changes its frame. To paint over one, save a new file and rename it into place.

## For the operator
- **`--render PROGRAM`** is run as `PROGRAM SCENE FRAME OUTPUT`, as the daemon's user. It has to write OUTPUT, exit with 0 only if the frame is whole, and leave nothing running. If any process that it started is still running half a second after it exits with 0, that process is killed and the frame fails. OUTPUT ends in `--extension`, which is exr by default.
- **`--timeout 2h`** fails a frame that hangs. Without it, such a frame keeps its worker.
- **`--notify PROGRAM`** is run as `PROGRAM USER MESSAGE` for each notice, to mail it or post it to a chat.
- **A frame whose log can't be written** is rendered without one, and the daemon says so on its standard error.
- **The socket** is open to its group, so give the queue's folder the animators' group and mode 2750. Most renderers run code from a scene, so trust that group as you do the daemon's user. Only a shot's owner, the daemon's user and root can change a shot.
- **drafts/** in the queue's folder is the daemon's own, and is emptied at each start. So `serve` refuses a folder that has never held a queue but has anything named drafts, except an empty folder. It exits with 1, and changes nothing.
- **reels/** has to be on the same file system as the rest of the queue's folder, and that needs hard links. Once a file has all that it can have (65,000 on ext4), held pictures are symbolic links inside their reel. A frame that can't be linked at all, for that reason or because it's another user's, is copied once for the reel, and the daemon waits for that copy.
- **Stop the daemon** with SIGTERM. After that, a kill or a power cut, the next one renders again the frames that were running.

Other programs can use the socket too. Each connection carries one line of JSON each way, as src/protocol.stet declares, such as `{"amend":["walk",{"range":"4-8"}]}`. A request is at most 64 KB, which lets a reel name about 630 shots with the longest names, or 9,000 like `walk`. The daemon serves 64 clients at once, so if that many are waiting for reels, other requests wait too.

## How it decides
Each shot starts with up to eight widely spaced frames, and then the gaps are halved, so no sample is wasted if it's thinned. A shot that isn't due for days is sampled after tonight's. A frame's time is estimated from the nearest timed frames on either side. Nobody can know how long a frame will take while none of its shot's frames has been timed, so the queue guesses: it expects such a frame to keep its worker for as long again as it has run so far. Every shot is first given what it needs for review, which is every fourth frame, or all of them with `--every-frame`. The rest of the night goes to the most important shots first. The plan is made again as frames finish, so a thinned shot can get its frames back.

A shot is late if a frame of its planned spacing is still running or waiting at its deadline, and sooner than that if the estimates say that the least it needs won't fit. `status` then says "late" until those frames have ended, and its owner gets a notice. A shot with nothing left to render and its deadline ahead is on time, so if it gains frames and is late again, there's another notice. No render is stopped for a deadline. NOTES.md has the finer rules.

## What's proved
The numbers are those of the rules in NOTES.md. The journal is the file in which the daemon saves each change to the queue.

The proofs are about the running daemon, and mostly say what it never does. For every rule, these are only tested:
- That a good request is accepted, and a waiting frame gets rendered.
- That what you type reaches the daemon as you meant it, and that its answer is printed correctly.
- That the render command is given the right scene and frame number, and that the file is named for that frame and version.
- What's left after a crash or a power cut.

1. **Listing.** A shot's listing has each frame of its range once, in order, with one of the five statuses.
2. **Every frame.** A shot that needs every frame has no skipped frame, and only `--may-thin` amends that need away.
3. **Whole frames.** A render only finishes if it exited with 0, none of its processes had to be killed, it wrote a regular file that isn't empty, and that file has been safely moved into place. That a process is killed if it's still there after half a second is only tested.
4. **Versions.**
   - A render only finishes while its version is queued, and its file goes in that version's folder.
   - A frame only becomes finished when a render of that frame and version does, or when it's read back from the journal.
   - A new version has no finished frames, and a higher number than any that its name has had, even if the shot was removed.
5. **Thinning.** No shot skips its first frame or every fourth one after it, and the planner never changes a shot's spacing after its deadline. Which shots are thinned, and how far, is only tested.
6. **Notices.** A shot only has skipped frames if the latest notice of its plan gives that spacing. Giving a thinned shot `--every-frame` adds a notice too. A version keeps all of its notices, and the list of an owner's notices leaves none out. Their wording, and passing them to `--notify`, are only tested.
7. **Keeping a shot.**
   - A change is written to the journal before it takes effect, and before you're told that it's done.
   - A finished frame stays finished until its shot is replaced or removed, a new range leaves it out, or a `retry` takes it back.
   - The summary that replaces a long journal has every shot and version number. Writing it and reading it back are only tested.
   - Only a request replaces, amends, retries or removes a shot. It changes just the shot that it names, and nobody else's unless it's from the operator. A shot's owner is never refused as a stranger.
   - A caller is the account that the kernel reports, and only root or the daemon's user is the operator. That two callers' requests aren't mixed up is only tested.
8. **Deadlines.**
   - `status` has every shot. It says "late" just if the shot has a planned frame running or waiting, and either its deadline has come or it's marked as late. The latest notice of a marked shot's plan says so, and there's a new one each time that it's marked.
   - Whenever the daemon has saved its plans, each shot that's past its deadline with such a frame is marked, and none is that has no such frame and its deadline ahead. So that shot's owner is told if it's late again. That this also holds when two requests are answered together is only tested, as is judging a shot that has frames left. One that stays late through a new deadline gets no second notice.
   - The daemon tries to make its plans before each sleep, and means to wake by the next deadline. That it really wakes then is only tested.
9. **Scenes.** A render only finishes if its scene has the checksum that it was submitted with, and the scene's file has the same inode, size and times as when the render began. A scene is only called changed if it has another checksum. Working out the checksum, knowing when to do so again, and noticing a moved folder or link are only tested. NOTES.md says which changes can't be seen. Shots that were queued before scenes had checksums aren't covered.
10. **Waiting for a scene.** If a scene is found to be unreadable when a render ends, that frame neither finishes nor fails. When the daemon chooses a frame, it never takes one of a shot that's passed over for its scene, and finds one if any other shot has one waiting. It isn't proved that it chooses promptly (see REVIEWS.md). Which shots are passed over, when workers wait for one instead and for how long, and rendering without a log are only tested.
11. **Retry.** The check of a single file only calls it lost if it's missing or empty. That `retry` checks the right files, and takes back only the frames whose files are lost, is only tested.
12. **What a reel shows.**
    - The list of pictures for a shot is of its current version, and has one for each frame of its range. Each shows a finished frame whose file was found, and the shot is left out just if there's none.
    - A reel's lists have 1 to 50,000 pictures in all. A reel that names no shots takes just those that are due within 12 hours of now.
    - The step that fills holes takes the nearest earlier frame, or else the first. That it's given every usable frame is only tested. So are finding the files, putting the right one in each place, and cut.txt.
13. **Whole reels.** A reel only gets its vN folder once all of its pictures have been counted as placed, and never takes a folder that's already there. You're only told of it after that. That a refusal leaves no folder, and that nothing changes a reel later, are only tested.
14. **Reels and shots.** Making a reel changes no shot, and writes nothing to the journal.
15. **Ranges.**
    - A frame that's in both ranges stays finished, failed or running, and one that joins has yet to be rendered.
    - A render only counts while its frame is in the range and listed as running.
    - A new range never takes the queue past 1,000,000 frames, and is only refused as too many frames if it would.
    - Stopping the render of a frame that leaves, dropping it if the frame joins again, and planning by the new range are only tested.
16. **Whole amendments.** If the daemon says that an amendment is done, the shot has all of its terms, and the same version, scene and owner. If it refuses, the queue is as it was. But one that's refused because the disk failed may still take effect after a restart.

## What's only tested
- The estimates, the order of frames and the planner, alone and in drawn nights whose shots come at different times. What's promised fits, also beside frames that run long. A shot isn't thinned, or left thinned, needlessly or for a less important one's extra frames. The nights end with something to watch. Those nights use a copy of the daemon's loop, and a few fixed ones use the daemon. Some have a shot whose frames crash or take hours, one whose samples can't be done in its time, or shots that aren't due for days. A deadline can still be missed if the estimates are wrong, or if the long frames that shots need for review don't divide evenly among the workers.
- Accidents with files: scenes that are touched, saved over or taken away, obstacles to a log, and finished frames that are deleted, emptied or hidden before a `retry`. test/ also tries scenes of a gigabyte and more.
- Ranges that change in drawn orders, while frames run, between kills, from several callers at once and under disk faults. test/ also tries the longest range.
- Reels whose shots are replaced or given other ranges, or whose frames go while they're made, several asked for at once, and a failure or a power cut at each step of writing one. test/ also makes reels of 50,000 pictures, checks their time, their room and that `status` is answered meanwhile, and kills the daemon during one.
- That starting a new queue deletes nothing (rule 17), in folders with drawn contents.
- That a queue from before scenes had checksums still opens, and its shots can be given other ranges.
- That notices that hang don't shut out the others.
- That a missed deadline is told in time, and only once, and that a shot with frames left is judged afresh by a later deadline. Also a late shot that finishes and is then amended, retried and restarted in drawn orders.
- The rest of the event loop that joins the proved parts, the socket's JSON and the layout of what's printed.
- Recovery from kills, power cuts and disk errors, on a simulated machine: an accepted shot is kept, and a frame that was listed as finished stays so and isn't rendered again. Nor does a frame fail for a shutdown that signals its render too, or while the folder of scenes is away. test/ also runs real processes and signals, and a full queue.
- Several accounts on one socket, also at the same time, with a stand-in for the kernel's report of who they are. The real kernel is only tried with one account.
