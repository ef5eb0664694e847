# Reviews

## 2027-01-08, of 3cd14e1
I ran the built program with real processes:
- About 2,800 random amendments, submissions, retries, reels and kills, on 1 to 6 workers, checking every listing, file and picture against a model. No frame was lost or wrongly finished.
- Ranges that change in a short night, after a deadline and on late shots.
- Odd scene names, links, deadlines, time zones and socket requests.
- A full queue, and a restart from a checkpoint of a million failed frames.
- Scenes that are missing, changed or large, and journals that are cut short or damaged.

I didn't try a second account, a full disk or a power cut.

### Bugs

**1. A shot that was late once can miss its next review with no notice, and is listed as late when it isn't.** With one worker and frames that take two seconds:

    frames submit walk s --frames 5 --by 1s --every-frame
    sleep 3                           # it's late, its owner is told, and it finishes
    frames amend walk --by 6s
    frames status                     # not late
    frames amend walk --frames 5-12
    sleep 7
    frames notices

- *Right:* a second notice. A late shot that's given a later deadline "is judged afresh at once", this one had nothing left to do, and it then missed the new deadline (NOTES.md, rule 8). That notice does come if the deadline is moved while frame 5 is still running.
- *Seen:* three frames were still waiting after the new deadline, and `notices` and `--notify` had only the notice about the first one.

The same start gives a false alarm. After it finishes, run `amend walk --by 8h` and then `amend walk --frames 4-5`.
- *Right:* on time, as it is when both options are in one command.
- *Seen:* `status` said "every frame, late" throughout a two-second frame that had eight hours. It's the same with `retry` of a failed frame in place of the new range. If another shot is being sampled, new frames that are waiting are listed as late for as long as that takes.

**2. Starting the daemon deletes a folder named drafts that it didn't make.**

    mkdir -p q/drafts && echo mine > q/drafts/script-v3.txt
    frames --queue q serve --render ./render --scenes scenes

- *Right:* the file is kept, or the daemon refuses the folder. No queue has been there before, and README.md neither mentions drafts/ nor says that the queue needs an empty folder. An operator could well name a show's existing folder.
- *Seen:* q/drafts and all in it were gone, with no message.

**3. When the folder of scenes comes back, the daemon renders nothing and answers nobody until it has read every scene.** Queue 600 shots, each with its own scene of 150 MB. Restart the daemon with two workers and the folder of scenes empty, as it is before its volume is mounted. Put the scenes back after three seconds, and run `status`.

- *Right:* a reply and two renders within seconds. After a plain restart of that queue, they took under a second. Trouble with one shot's scene never keeps a free worker from another (NOTES.md, rule 10).
- *Seen:* `status` gave up after a minute with exit code 3, and the first render started after 117 seconds.

### For the owner to decide
Most of these are gaps that README.md or NOTES.md names. I tried each, and it could hurt someone.

- **A shot whose scene is missing keeps its share of the night.** With one worker, `hero` lost its scene early in a 24-second night. `walk` ended with 18 of 24 frames skipped, though they needed 9 seconds and the worker sat idle for about 18. Is that what rule 10 allows?
- **Next week's shots can thin tonight's.** Fourteen more important shots that were due in a week took a shot that would have fitted down to every fourth frame.
- **Animators can't delete a bad frame,** as README.md tells them to before `retry`. Under the usual umask of 022, the frames' folders have mode 755, and the operator's instructions don't mention the umask. I only looked at the modes.
- **A frame that leaves a range and joins again overwrites its file,** with any painting on it. So undoing a slip, such as `--frames 1001` for `1001-1240`, would render all the rest of a finished shot again.
- **Emptying a frame's file before `retry` empties it in the reels that show it, for good.** README.md warns against writing into frames, but also offers `retry` for empty files.
- **After a restart with another `--extension`, reels leave out the earlier frames.** A shot with five finished frames showed one and held four, and `retry` didn't mend it.
- **Frames from other contents can count as finished,** if the scene is written through a memory map, if the folder of scenes is swapped and put back within a render, or if a texture changes. The last is likelier now that a shot can be extended days later.
- **Without `--timeout`, a hung frame keeps its worker.** On one worker, a shot of priority 0 left one of priority 100 with nothing at its review.
- **A journal that's cut short from outside, as by a bad copy, is taken for a crash.** The daemon logs a line, and forgets the later shots. Submitting one again gave version 1 again, and overwrote its old frames. A journal with a changed byte is refused.
