# Notes

## Rules that must always hold
1. Every frame of my shot is listed, as exactly one of finished, running, waiting, failed or skipped.
2. If I said that my shot needs every frame, none of its frames is ever skipped.
3. A half-written frame never counts as finished.
4. A frame from a version that I've replaced never counts as finished.
5. My shot is only thinned when the night looks too short, to every second or fourth frame, and never to give a less important shot more than it needs for review, going by what the queue knows at the time, whatever else is running.
6. If my shot is thinned, I'm told.
7. Once the queue has accepted my shot or listed a frame as finished, a crash or a power cut doesn't lose it, and no other animator can replace or remove it.
8. If my shot's planned frames are still running or waiting at its deadline, it's listed as late, and I'm told. If it has been on time since it was last late, I'm told again.
9. A frame that was rendered from other contents than the scene that I submitted never counts as finished.
10. Trouble with one shot's scene or logs never keeps a free worker from another shot, beyond one wait of 30 seconds at most.
11. `retry` never takes back a finished frame whose file is there and isn't empty.
12. Every picture in a reel is a finished frame of the shot and version that it stands for, which was the current version then, and every shot in it has exactly one picture for each frame of its range.
13. A reel is there whole or not at all, even after a kill or a power cut. Once I'm told that it's made, the queue never loses or changes it.
14. Making a reel changes no shot, and a held frame never counts as finished for being in one.
15. Changing my shot's range never costs me a finished frame that's in both the old range and the new one.
16. An amendment takes effect whole or not at all.
17. Starting a new queue never deletes a file that was already there.

## Other rules
- A folder has held a queue if it has a journal in state/, even one with no shots. A socket named socket that nobody is listening on isn't counted as a file, and is replaced.
- Only submitting a shot's name again makes a new version. Saving over its scene doesn't.
- The queue doesn't read pictures. A frame is whole if the render command exited with 0, left no process running half a second later, and wrote a regular file that isn't empty. One that then can't be saved fails.
- A less important shot that needs every frame can cause a more important one to be thinned.
- Skipped frames aren't rendered on an idle machine, unless the whole of the next finer spacing fits before the deadline.
- Of two equally important shots, both get every second frame before either gets every frame, and then the one whose name was queued first is favored.
- Spacing counts from a shot's first frame, so a thinned shot's last frame may be skipped.
- A less important shot may still get every frame, if that fits in time that's too short to be of use to a more important one.
- A plan is kept while it leaves 5% of the time before each deadline spare. A finer one needs 10%.
- Workers can't share a frame. So a shot's extra frames also have to leave time for the longest frame of a shot that's due later to run alone, if that shot is more important or needs the frame for review.
- A shot's samples go ahead of other shots' frames, but not of those that are due in the first half of its time, however long they would take. They only thin such a shot as a part of their own shot's least, or for a more important shot that they go ahead of. Its first frame still goes before a less important shot's extra frames, and before a shot that has missed its deadline, so many important shots for next week can thin tonight's.
- Plans don't change while samples are next in line, for at most the first quarter of a shot's time. Samples that have started hold up no other shot. In that quarter, their own shot's plan waits until one has been timed or a worker is free.
- A shot whose least won't fit is late. It gets what's left after the other shots' least and the more important shots' extra frames. So its samples wait like its other frames, except for its first frame while none has been timed.
- Whether a shot's least fits doesn't depend on which samples go ahead of it. If those then use up its time, it's found to be late once they've started.
- A shot that misses its deadline is late from that moment, even while samples are next in line. Failed frames don't make it late, and nor does a running frame that its spacing leaves out.
- While the journal can't be written, a shot that misses its deadline is listed as late, but its notice waits until it can be saved.
- Before its deadline, a shot isn't found to be late for its own running frames. But one that's already late stays so while they're all that's left, unless a finer spacing fits.
- A late shot that's given a later deadline or a shorter range is judged afresh at once, even while samples are next in line. If all that's left is running, it's on time unless its timed frames say that it will end too late.
- There's no notice when a late shot is on time again just because it has nothing left to render.
- An owner is told once that a shot is late, also across a restart, unless it has been on time in between. So one `amend` that gives a finished, late shot both a later deadline and more frames than fit brings no second notice. But the notice of a late shot's new spacing says so again.
- After its deadline a shot's spacing is fixed. Its waiting frames rank as if due in 24 hours, and get only spare time.
- A restart forgets how long the running frames had taken. So a shot with no timed frame that was only expected to be late may be called on time again for a while.
- A render is never stopped to make way for another, and has no time limit unless the operator sets one.
- The time that a frame ran before it failed counts toward the estimates, if it's longer than the shot's other frames suggest.
- A render that dies within a tenth of a second before the daemon is told to stop doesn't fail its frame. The daemon waits that long after each failure.
- A failed frame stays failed until `retry`, after which it's skipped if its shot's spacing leaves it out. Its owner is told, unless another frame that's still listed has failed in the same way.
- If the render command won't start or the journal can't be written, no frame fails for it. The daemon starts nothing for 30 seconds, and tries again.
- A scene is found to be missing or unreadable when one of its frames starts or ends, and is then looked for each second. Its five minutes begin afresh after a restart, and after a `retry` of a shot that had no frame left. While the folder of scenes is missing or empty they don't begin, even if that's because its only scene was removed.
- A shot that's waiting for its scene keeps its share of the night, and can be thinned or become late. No plan waits for its samples while it's passed over.
- A request that's refused because the disk failed may still have reached the journal, and take effect if the daemon restarts before the disk works again.
- A shot that's thinned and late stays late after `amend --every-frame`, and its owner isn't told that again.
- A frame has been timed if it's finished, or failed by `--timeout`. One that crashed hasn't.
- A scene is read when it's submitted, once after a restart, and again whenever its file has been touched: written to, renamed, replaced, or given other times or permissions. A frame that was being rendered just then is rendered again, however its render ended. Its shot first sits out a second, but not again for a touch that workers have already waited for.
- An untouched scene isn't read again. So rule 9 relies on the file's inode, size and times, including the time of its last change, which can't be put back. It misses a write that moves none of them, as one through a memory map or on some network disks may. It also misses a name that's led to another file and back within one render, if that's done to the folder of scenes itself, behind a link, or to a folder that a file is then saved in.
- A frame is also rendered again if a folder or a link in its scene's name seems to have been moved during its render.
- The 30 seconds for which workers wait for a shot begin when a free one first would have taken it. All free workers wait, however few frames it has left. Shots that share a scene share the wait, and shots with different scenes each get their own.
- A scene that's waited for is looked at each second. If it's found touched again or missing, its shot is passed over from then on, and for a second at least. A shot isn't waited for again until another of its frames finishes or the daemon restarts.
- `submit` replies once the scene has been read, and is refused if it's touched meanwhile. Later requests to change that shot wait their turn.
- `submit` waits a minute for a very large scene, and then exits with 3. The shot is still queued when the reading ends, if its deadline hasn't passed by then.
- A shot that an earlier build queued, before contents were compared, is judged by its scene's size and modification time until it's submitted again.
- A notice that the operator's command fails to send within a minute is tried again after five, once the others have had their turn, and may arrive twice after a crash. Replacing or removing a shot drops its notices.
- Whoever submits a version owns it, even if that's the operator replacing someone's shot. A user who isn't in /etc/passwd is named by number.
- A time of day is read in the client's time zone. If a change of the clocks makes it ambiguous, the earlier reading is taken.
- Frame numbers run from 0 to 999,999,999. The queue holds 2,000 shots and 1,000,000 frames, counting finished ones until they're removed.
- No finished frame or log is ever deleted, even of a replaced or removed shot, but a frame's log is only of its latest render, and of any that was still being stopped when that began.
- `retry` looks for a frame's file under each `--extension` that its version has been rendered with. For a shot that an earlier build queued, a file with any extension will do.
- A running frame that stays in its shot's range goes on, even if the new spacing leaves it out. One that leaves the range is stopped, and nothing comes of that render, even if the frame joins again at once.
- A new range doesn't restart a shot's time for samples, and the frames that leave it no longer count toward its estimates.
- A shot that gains a planned frame after its deadline is late. One that's trimmed to frames that have all ended keeps its spacing, and its owner gets no notice.
- Reels are made one at a time, in the order that they were asked for. A reel is still made if its client leaves, or gives up after a minute.
- A reel shows the queue as it is when the look at its frames' files ends. If one of those files then goes before it's in the reel, the reel is begun again.
- A frame isn't usable in a reel if its name is a symbolic link, or if the daemon isn't allowed to look at it.
- A shot that's left out of a reel doesn't count toward its 50,000 pictures.
- A reel that's refused because the disk failed at its last step may still be there, whole, if the disk won't let that step be undone either.
