# Frames by Morning

Frames by Morning is a render queue for one Linux machine. Animators submit shots in the evening, and need something to watch at the morning review. The queue times a few frames of each shot to predict how long the rest will take. If the night looks too short, it *thins* the less important shots to every second or fourth frame, and tells their owners.

It's one program. `frames serve` runs the queue in the background, as a daemon, and every other command sends that daemon a request.

## Try it
Run these commands from the top of this project. They build the program, and play a night of 50 seconds in a new folder. A script stands in for the renderer, and takes one second for each frame.

    stet build -o tmp/frames
    export PATH="$PWD/tmp:$PATH"
    cd "$(mktemp -d)"

    mkdir scenes && echo 1 > scenes/demo
    printf '#!/bin/sh\nsleep "$(cat "$1")" && echo "frame $2" > "$3"\n' > render && chmod +x render

    export FRAMES_QUEUE=queue
    frames serve --render ./render --scenes scenes --workers 2 &
    sleep 1

    frames submit hero demo --frames 1-40 --by 50s --every-frame
    frames submit walk demo --frames 1-48 --by 50s --priority 60
    frames submit crowd demo --frames 1-72 --by 50s --priority 10
    sleep 50
    frames status
    frames notices
    frames reel dailies
    kill $!

The shots have 160 frames, and the two workers have time for 100. So `status` shows that `hero` is finished, `walk` has every second frame and `crowd` every fourth, and `notices` shows what their owner was told. The last request makes a *reel* in queue/reels/dailies/v1. That's one sequence of pictures which plays all three shots at their full length, by repeating a frame wherever one was skipped.

## For animators
A *shot* is a range of frames to render from one *scene* file, with a deadline and a priority. Whoever submits it is its owner.

| Command | What it does |
|-|-|
| `submit SHOT SCENE --frames 1001-1240 --by 09:00` | It queues a shot, or replaces it with a new version. SCENE is a path inside the daemon's folder of scenes, and the reply comes once that file has been read. `--priority` is 0 to 100, where higher is more important, and `--every-frame` rules out thinning. |
| `status`, `status SHOT` | It lists the shots, or each frame of one as finished, running, waiting, failed or skipped. |
| `notices` | It shows when your shots were thinned, got their frames back or were found to be late, and why frames failed. |
| `amend SHOT` | It changes `--frames`, `--by`, `--priority`, `--every-frame` or `--may-thin`, and keeps the frames. A later deadline can fill in skipped ones. |
| `retry SHOT` | It renders the failed frames again, and the finished ones whose files are missing or empty. So to redo a bad frame, delete it and run this. |
| `remove SHOT` | It takes the shot off the queue, and leaves its files. |
| `reel NAME [SHOT...]` | It joins anyone's shots, in that order, into a reel. If you name none, it takes those that are due at most 12 hours before or after now, in the order of `status`. |

Name the queue's folder with `--queue` or FRAMES_QUEUE. Frames go in frames/SHOT/vN/ there, where N is the version, and what each render printed goes in logs/SHOT/vN/. The exit code is 1 if the daemon refused, 2 for a wrong command line, and 3 if there was no reply.

### Changing a scene
Saving over a scene doesn't make a new version. If a queued scene's contents change, its remaining frames fail. Submit it again, or put the old contents back and run `retry`. The files that a scene refers to, such as textures, aren't checked.

If the file is touched but its contents stay the same, only the frames that were running are lost. They're rendered again once the shot has sat out a second and its scene has been read. If the shot would be next, free workers wait for that, or for the reading after a restart, for 30 seconds at most. But if the scene is touched again before another of its frames finishes, they go to other shots meanwhile. No worker waits for a scene that's missing or can't be read, and its frames fail after five minutes.

### Changing a range
`amend walk --frames 997-1248` trims, extends or moves a shot, which keeps its version, scene, owner, folders and notices. It's refused if the queue would then hold more than 1,000,000 frames.
- A frame that's in both ranges stays finished, failed or running.
- A frame that leaves is no longer listed or put in a new reel, and its render is stopped. Its files stay.
- A frame that joins has yet to be rendered, even if its file is still there from before. The new render replaces that file.

Plans go by the new range, and spacing counts from the new first frame. **So moving a thinned shot's start can cost new renders, unless it moves by a multiple of four.**

### Reels
Each reel is a new folder, reels/NAME/vN/, with NAME.00001.exr and onward, up to 50,000 pictures. A frame shows itself if it's finished and its file, under the daemon's present `--extension`, is regular and isn't empty. Any other frame is *held*, which means that it shows the nearest earlier such frame of its shot, or else the first. A shot with none is left out. In the reel's cut.txt, `6 walk v1 1002 1001` says that picture 6 is frame 1002 of `walk`, version 1, and shows frame 1001.

The pictures are hard links to the frames. So they take no room, and a reel still plays if the queue's folder is moved, or its frames are deleted, rendered again, replaced or removed. **But writing into a frame's file, or emptying it, changes every reel that shows it,** and writing into a picture changes its frame. To paint over one, save a new file and rename it into place.

## For the operator
The operator is whoever runs `frames serve`.

- **`--scenes FOLDER`** holds the animators' scenes, and **`--workers N`** says how many frames are rendered at once.
- **`--render PROGRAM`** is run as `PROGRAM SCENE FRAME OUTPUT`, as the daemon's user. It has to write OUTPUT, exit with 0 only if the frame is whole, and leave nothing running. If any process that it started is still running half a second after it exits with 0, that process is killed and the frame fails. OUTPUT ends in `--extension`, which is exr by default.
- **`--timeout 2h`** fails a frame that hangs. Without it, a render has no time limit, and keeps its worker.
- **`--notify PROGRAM`** is run as `PROGRAM USER MESSAGE` for each notice, to mail it or post it to a chat.
- **A frame whose log can't be written** is rendered without one, and the daemon says so on its standard error.
- **The socket** is open to its group, so give the queue's folder the animators' group and mode 2750. Most renderers run code from a scene, so trust that group as you do the daemon's user. Only a shot's owner, the daemon's user and root can change a shot.
- **drafts/** in the queue's folder is the daemon's own, and is emptied at each start. So `serve` refuses a folder that has never held a queue but has anything named drafts, except an empty folder. It exits with 1, and changes nothing.
- **reels/** has to be on the same file system as the rest of the queue's folder, and that needs hard links. Once a file has all that it can have (65,000 on ext4), held pictures are symbolic links inside their reel. A frame that can't be linked at all, for that reason or because it's another user's, is copied once for the reel, and the daemon waits for that copy.
- **state/** has the *journal*, in which the daemon saves each change to the queue.
- **Stop the daemon** with SIGTERM. After that, a kill or a power cut, the next one renders again the frames that were running.

Other programs can use the socket too. Each connection carries one line of JSON each way, as src/protocol.stet declares, such as `{"amend":["walk",{"range":"4-8"}]}`. A request is at most 64 KB, which lets a reel name about 630 shots with the longest names, or 9,000 like `walk`. The daemon serves 64 clients at once, so if that many are waiting for reels, other requests wait too.

## How it decides
Each shot starts with up to eight widely spaced frames, which are its *samples*. Then the gaps are halved, so no sample is wasted if the shot is thinned. A shot that isn't due for days is sampled after tonight's. A frame's time is estimated from the nearest timed frames on either side. While none of a shot's frames has been timed, the queue guesses that each running one will take as long again as it has so far.

Every shot is first given the least that it needs for review, which is every fourth frame, or all of them with `--every-frame`. The rest of the night goes to the most important shots first. So a less important shot that needs every frame can cause a more important one to be thinned. The plan is made again as frames finish, so a thinned shot can get its frames back. No render is stopped for a deadline, or to make way for another.

A shot is *late* if one of its planned frames is still running or waiting at its deadline. It's late sooner than that if the estimates say that the least it needs won't fit. `status` then says "late" until those frames have ended, and its owner gets a notice. A later deadline or a shorter range has a late shot judged afresh. A shot with nothing left to render and its deadline ahead is on time, so if it gains frames and is late again, there's another notice. NOTES.md has the finer rules.

## Known limits
These four bugs haven't been fixed:
- After a restart, a late shot can take every worker from a more important one.
- When many large scenes come back at once, as they do when their volume is mounted, requests and renders wait until all have been read.
- While a shot's frames are crashing, a large scene is read so slowly that `submit` can give up.
- A request can lengthen the 30-second pause that follows when the render command won't start.

Take care of these too:
- Start the daemon with a umask that lets animators delete a frame, such as 002. Under the usual 022, they can't delete a bad one before `retry`. Make the queue's folder yourself first, with mode 2750, since `serve` can't open its socket in a folder that the group can write to.
- frames/ can't be a link out of the queue's folder, and nor can a shot's folder in it. Each frame would be rendered, and then fail.
- Any file that a render writes beside OUTPUT, such as a depth pass, is deleted.
- A journal that's cut short from outside, as by a bad copy, is taken for a crash. The daemon forgets the later shots, and submitting one again can overwrite its old frames.

## What's proved, and what's only tested
*Proved* means that Stet's prover has shown that the code keeps a rule on every input. *Tested* means that the rule held in the cases that were tried, many of them random ones on a simulated machine. `stet prove --thorough` runs the proofs, and `stet test --thorough --scripts` runs the tests.

The proofs are about the running daemon, and mostly say what it never does. So these four things are only tested, whatever is said below:
- A good request is accepted, and a waiting frame gets rendered.
- What you type reaches the daemon as you meant it, and its answer is printed correctly.
- The render command is given the right scene and frame number, and the file is named for that frame and version.
- After a kill, a power cut or a disk error, an accepted shot is still there, and a finished frame stays finished and isn't rendered again.

### Finished frames
It's proved that:
- `status SHOT` lists each frame of the range once, in order, with one of the five statuses.
- A render only finishes if it exited with 0, none of its processes had to be killed, it wrote a regular file that isn't empty, and that file has been safely moved into its version's folder.
- A render only counts while its version is queued, and its frame is in the range and listed as running.
- A frame only becomes finished when a render of that frame and version does, or when it's read back from the journal.
- A finished frame stays finished until its shot is replaced or removed, a new range leaves it out, or `retry` takes it back.
- A new version has no finished frames, and a higher number than any that its name has had, even if the shot was removed.
- The check that `retry` makes of one file only calls it lost if it's missing or empty.

It's only tested that a process is killed if it outlives its render by half a second, that `retry` checks the right files and takes back only the lost frames, and that no frame fails for a shutdown or for lack of a log.

### Thinning
It's proved that:
- A shot that needs every frame has no skipped frame, and no amendment but `--may-thin` takes that need away.
- No shot skips its first frame or every fourth one after it, and the planner never thins a shot or fills it in after its deadline.
- A shot only has skipped frames if the latest notice of its plan says how far it's thinned. Giving a thinned shot `--every-frame` adds a notice too.
- A version keeps all of its notices, and `notices` leaves out none of yours.

The estimates, the order of frames, and which shots are thinned and how far are only tested. The tests check that what's promised fits, and that no shot is thinned needlessly or for a less important one's extra frames. Most of those nights are played on a copy of the daemon's loop. A deadline can still be missed if the estimates are wrong, or if long frames don't divide evenly among the workers. The wording of notices, and passing them to `--notify`, are also only tested.

### Late shots
It's proved that:
- `status` has every shot. It says "late" exactly when the shot has a planned frame running or waiting, and either its deadline has come or its saved plan says that it's late.
- Each time that a shot's saved plan becomes late, its owner gets a new notice.
- Whenever the daemon has saved its plans, they say that each shot that's past its deadline with a planned frame left is late. They never say that of a shot with no such frame and its deadline ahead, so its owner is told if it's late again.
- The daemon tries to make its plans before each sleep, and asks to be woken by the next deadline.

It's only tested that the daemon really wakes then, that a shot with frames left is rightly judged before its deadline, and that its owner is still told again when two of their requests are answered together.

### Scenes
It's proved that:
- A render only finishes if its scene has the checksum that it was submitted with, and the scene's file has the same inode, size and times as when the render began. A scene is only said to have changed if it has another checksum. Shots that were queued before scenes had checksums aren't covered.
- If a scene can't be read when a render ends, that frame neither finishes nor fails.
- When the daemon chooses a frame, it takes none from the shots that it has set aside because of their scenes, and finds one if any other shot has one waiting.

It isn't proved that the daemon chooses promptly, and one of the known bugs above keeps it from doing so. These are only tested: working out a checksum and knowing when to do so again, noticing a moved folder or link, which shots are set aside, and when workers wait for one instead and for how long. A few ways to change a scene, such as writing through a memory map, can't be seen at all.

### Changing a shot
It's proved that:
- A change is written to the journal before it takes effect, and before you're told that it's done. The summary that replaces a long journal has every shot and version number.
- Only a request replaces, amends, retries or removes a shot. It changes just the shot that it names, and nobody else's unless it comes from root or the daemon's user. The kernel says who is asking, and a shot's owner is never refused as a stranger.
- If the daemon says that an amendment is done, the shot has all of its terms, and the same version, scene and owner. If it refuses, none of the terms has been applied. But one that's refused because the disk failed may still take effect after a restart.
- A frame that's in both the old range and the new one stays finished, failed or running, and one that joins has yet to be rendered.
- A new range never takes the queue past 1,000,000 frames, and is only refused as too many frames if it would.

These are only tested: writing the journal's summary and reading it back, keeping two callers' requests apart, stopping the render of a frame that leaves its range and ignoring it if the frame joins again, and planning by the new range. The tests of several accounts use a stand-in for the kernel, and the real one is only tried with one account.

### Reels
It's proved that:
- The list of pictures for a shot is of its current version, and has one for each frame of its range. Each shows a finished frame whose file was found, and the shot is left out exactly when there's none.
- Of the frames that it's given, the step that fills holes takes the nearest earlier one, or else the first.
- A reel's lists have 1 to 50,000 pictures in all. A reel that names no shots takes just those that are due within 12 hours of now.
- A reel only gets its vN folder once all of its pictures have been counted as placed, and never takes a folder that's already there. You're only told of it after that.
- Making a reel changes no shot, and writes nothing to the journal.

These are only tested: finding every usable frame's file, putting the right one in each place, and cut.txt. So is the promise that a refusal or a power cut leaves no part of a reel, and that the queue doesn't change one later.

### The rest
Everything else is only tested. That includes the rest of the daemon's loop, the socket's JSON, opening an earlier build's queue, and the promise that starting a new queue deletes nothing. Scripts also run the built program with real processes and signals, a full queue, the longest range, reels of 50,000 pictures, and scenes of a gigabyte and more.

## Finding your way in the code
- src/main.stet is the command line. src/daemon.stet is the daemon's loop, and src/daemon/ has its start and its answers to requests.
- Every other module in src/ begins with a comment that says what it's for, and x.tests tests x.stet. src/thinning.tests is a slow model that the planner is checked against.
- src/end_to_end/ runs the whole program on a simulated machine, with a file for each subject, and src/helpers/ has what the tests share.
- The scripts in test/ run the built program, and share test/common.sh.
