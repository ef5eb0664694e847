# Reviews

Bugs 1 and 2 of the first review have since been fixed, as have bugs 2, 3 and 4 of the second. The others are still open.

## 2027-01-08, of 3cd14e1
I ran the built program with real processes:
- About 2,800 random amendments, submissions, retries, reels and kills, on 1 to 6 workers, checking every listing, file and picture against a model. No frame was lost or wrongly finished.
- Ranges that change in a short night, after a deadline and on late shots.
- Odd scene names, links, deadlines, time zones and socket requests.
- A full queue, and a restart from a checkpoint of a million failed frames.
- Scenes that are missing, changed or large, and journals that are cut short or damaged.

I didn't try a second account, a full disk or a power cut.

### Bugs

**1. A shot that was late once can miss its next review with no notice, and is listed as late when it isn't.** With one worker and frames that take two seconds:

    frames submit walk s --frames 5 --by 1s --every-frame
    sleep 3                           # it's late, its owner is told, and it finishes
    frames amend walk --by 6s
    frames status                     # not late
    frames amend walk --frames 5-12
    sleep 7
    frames notices

- *Right:* a second notice. A late shot that's given a later deadline "is judged afresh at once", this one had nothing left to do, and it then missed the new deadline (NOTES.md, rule 8). That notice does come if the deadline is moved while frame 5 is still running.
- *Seen:* three frames were still waiting after the new deadline, and `notices` and `--notify` had only the notice about the first one.

The same start gives a false alarm. After it finishes, run `amend walk --by 8h` and then `amend walk --frames 4-5`.
- *Right:* on time, as it is when both options are in one command.
- *Seen:* `status` said "every frame, late" throughout a two-second frame that had eight hours. It's the same with `retry` of a failed frame in place of the new range. If another shot is being sampled, new frames that are waiting are listed as late for as long as that takes.

**2. Starting the daemon deletes a folder named drafts that it didn't make.**

    mkdir -p q/drafts && echo mine > q/drafts/script-v3.txt
    frames --queue q serve --render ./render --scenes scenes

- *Right:* the file is kept, or the daemon refuses the folder. No queue has been there before, and README.md neither mentions drafts/ nor says that the queue needs an empty folder. An operator could well name a show's existing folder.
- *Seen:* q/drafts and all in it were gone, with no message.

**3. When the folder of scenes comes back, the daemon renders nothing and answers nobody until it has read every scene.** Queue 600 shots, each with its own scene of 150 MB. Restart the daemon with two workers and the folder of scenes empty, as it is before its volume is mounted. Put the scenes back after three seconds, and run `status`.

- *Right:* a reply and two renders within seconds. After a plain restart of that queue, they took under a second. Trouble with one shot's scene never keeps a free worker from another (NOTES.md, rule 10).
- *Seen:* `status` gave up after a minute with exit code 3, and the first render started after 117 seconds.

### For the owner to decide
Most of these are gaps that README.md or NOTES.md names. I tried each, and it could hurt someone.

- **A shot whose scene is missing keeps its share of the night.** With one worker, `hero` lost its scene early in a 24-second night. `walk` ended with 18 of 24 frames skipped, though they needed 9 seconds and the worker sat idle for about 18. Is that what rule 10 allows?
- **Next week's shots can thin tonight's.** Fourteen more important shots that were due in a week took a shot that would have fitted down to every fourth frame.
- **Animators can't delete a bad frame,** as README.md tells them to before `retry`. Under the usual umask of 022, the frames' folders have mode 755, and the operator's instructions don't mention the umask. I only looked at the modes.
- **A frame that leaves a range and joins again overwrites its file,** with any painting on it. So undoing a slip, such as `--frames 1001` for `1001-1240`, would render all the rest of a finished shot again.
- **Emptying a frame's file before `retry` empties it in the reels that show it, for good.** README.md warns against writing into frames, but also offers `retry` for empty files.
- **After a restart with another `--extension`, reels leave out the earlier frames.** A shot with five finished frames showed one and held four, and `retry` didn't mend it.
- **Frames from other contents can count as finished,** if the scene is written through a memory map, if the folder of scenes is swapped and put back within a render, or if a texture changes. The last is likelier now that a shot can be extended days later.
- **Without `--timeout`, a hung frame keeps its worker.** On one worker, a shot of priority 0 left one of priority 100 with nothing at its review.
- **A journal that's cut short from outside, as by a bad copy, is taken for a crash.** The daemon logs a line, and forgets the later shots. Submitting one again gave version 1 again, and overwrote its old frames. A journal with a changed byte is refused.

## 2027-01-08, second review, of 1a36330
The program is unchanged since the review above. I ran it where that review didn't:
- Short nights in which one shot's frames are far longer than another's, with and without a restart.
- Render commands that fork, stop, trap SIGTERM or write links and pipes, and a broken shot beside good ones.
- A queue from the build before ranges (edc97e8), killed while busy and then amended.
- A journal that can't be written for a while, by a limit on file size, and a queue's folder that's moved while in use.
- A failing `--notify`, the full five minutes' wait for a scene, and file names that aren't UTF-8.
- 600 submissions, up to 300 at once, and 400 workers with only 1,024 open files.

The last four found nothing. I didn't try a second account, a disk that's really full or a power cut either.

### Bugs
In the first three, a render sleeps for as many seconds as its scene's first line says, and then writes its frame.

**1. After a restart, a late shot of priority 0 takes every worker, and one of priority 100 misses its review.** With four workers, 10 seconds for `slow` and 1 for `quick`:

    frames submit crowd slow --frames 1-200 --by 60s --priority 0
    frames submit hero quick --frames 1-140 --by 62s --priority 100 --every-frame
    sleep 23     # crowd is late, hero is on time, and both have been timed
    # stop the daemon with SIGTERM or SIGKILL, and start it again at once

- *Right:* `hero` finishes. It needs 133 of the 156 worker-seconds that are left, and a late shot "gets what's left after the other shots' least" (NOTES.md). That's two of `crowd`'s frames at most. Without the restart, `hero` did finish.
- *Seen:* four of `crowd`'s frames started at once, and `hero` was listed as late within a second. It had 119 of 140 frames at its deadline, in each of three runs.

**2. A heavy shot's samples go ahead of a shot that's due in the first half of its time, which then misses its review.** With one worker, 6 seconds for `slow` and 0.4 for `quick`:

    frames submit crowd slow --frames 1-32 --by 40s --priority 0
    sleep 5
    frames submit hero quick --frames 1-24 --by 14s --priority 100 --every-frame

- *Right:* `hero` finishes. The worker is free 13 seconds before its deadline, and it needs under 10. Samples don't go ahead of frames "that are due in the first half of its time" (NOTES.md), and `hero` is due at 19 seconds of 40. If `crowd` has only frames 1-12, `hero` does finish.
- *Seen:* after six of `hero`'s frames, the worker went to `crowd`'s frame 17. `hero` was late, with 16 of 24 frames at its deadline, in each of three runs. Without `--every-frame`, it ended with 12 skipped.

**3. Touching tonight's scene, or restarting when it's large, gives every worker to next week's shot.** With two workers, 30 seconds for `slow` and 1 for `quick`:

    frames submit hero quick --frames 1-24 --by 25s --priority 100 --every-frame
    sleep 1
    frames submit crowd slow --frames 1-20 --by 168h --priority 0
    sleep 2.5
    touch scenes/quick

- *Right:* `hero` finishes with about ten seconds to spare. README.md says that touching a scene "only costs the frames that are running", and that a shot that isn't due for days is sampled after tonight's. NOTES.md does have the shot sit out a second, or be passed over while its scene is read, but not lose its night.
- *Seen:* both workers went to `crowd`, and `hero` had 6 of 24 frames at its deadline. It was the same with a restart in place of the `touch`, once `quick` was padded to 500 MB, which takes 0.7 seconds to read. With the small scene, `hero` finished despite the restart.

**4. A half-written frame counts as finished if the process that its render left behind ends within five seconds.** Use a wrapper that forgets to wait for its renderer, which then crashes:

    #!/bin/sh
    ( echo half > "$3"; sleep 3; exit 1 ) &

- *Right:* the frame fails with "the render command left a process running", as it does when a process stays for seven seconds. The wrapper is at fault, but README.md lists as proved that a render only finishes if it "left no process behind" (rule 3).
- *Seen:* the frame was listed as finished, with no notice, and `reel` showed its half-written file.

**5. While one shot's frames are crashing, other shots' scenes are read ten times more slowly, and `submit` gives up.** Queue 3,000 frames at priority 0 whose renders exit with 1 at once. Then submit a shot of priority 100 with a scene of 4 GB.

- *Right:* it's queued in about seven seconds, as it was without the broken shot.
- *Seen:* `submit` exited with 3 after a minute. The shot was queued after 73 seconds with one worker, and 80 with four. A scene of 1 GB took 17 seconds in place of 1.5.

**6. A `status` can nearly double the pause after the render command wouldn't start.** Run `chmod -x render`, submit a shot, and run `chmod +x render` a second later. Run `status` at 28 seconds.

- *Right:* "The daemon starts nothing for 30 seconds, and tries again" (NOTES.md).
- *Seen:* the first render started at 58 seconds.

### For the owner to decide
- **If frames/ is a link to a folder outside the queue's, every frame is rendered and then thrown away.** The daemon starts without complaint, and each frame fails with "access is denied", even on the same disk. If one shot's folder is moved out and linked back, its new frames fail too, and `reel` says "there's no finished frame to show" of the old ones. README.md doesn't warn of this.
- **Any file that a render writes beside OUTPUT is deleted without a word,** such as a depth pass in OUTPUT.depth.
