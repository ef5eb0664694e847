# Notes

## Rules that must always hold
1. Every frame of my shot is listed, as exactly one of finished, running, waiting, failed or skipped.
2. If I said that my shot needs every frame, none of its frames is ever skipped.
3. A frame never counts as finished if it's half-written, from a version that I've replaced, or rendered from other contents than the scene that I submitted.
4. My shot is only thinned when the night looks too short, to every second or fourth frame, and never to give a less important shot more than it needs for review, going by what the queue knows at the time, whatever else is running. If it's thinned, I'm told.
5. If my shot's planned frames are still running or waiting at its deadline, it's listed as late, and I'm told. If it has been on time since it was last late, I'm told again.
6. Once the queue has accepted my shot or listed a frame as finished, a crash or a power cut doesn't lose it, and no other animator can replace or remove it.
7. `retry` never takes back a finished frame whose file is there and isn't empty, and a new range never costs me one that's in both ranges.
8. An amendment takes effect whole or not at all.
9. Trouble with one shot's scene or logs never keeps a free worker from another shot, beyond one wait of 30 seconds at most.
10. Every picture in a reel is a finished frame of the shot and version that it stands for, which was the current version then, and every shot in it has exactly one picture for each frame of its range.
11. A reel is there whole or not at all, even after a kill or a power cut. Once I'm told that it's made, the queue never loses or changes it.
12. Making a reel changes no shot, and a held frame never counts as finished for being in one.
13. Starting a new queue never deletes a file that was already there.

## Other rules
### Thinning
- Spacing counts from a shot's first frame, so a thinned shot's last frame may be skipped. A running frame goes on even if a new spacing leaves it out.
- A plan is kept while it leaves 5% of the time before each deadline spare, and a finer one needs 10%. So skipped frames aren't rendered, even on an idle machine, unless the whole of the next finer spacing fits.
- Of two equally important shots, both get every second frame before either gets every frame, and then the one whose name was queued first is favored.
- A less important shot may still get every frame, if that fits in time that's too short to be of use to a more important one.
- Workers can't share a frame. So a shot's extra frames also have to leave time for the longest frame of a shot that's due later to run alone, if that shot is more important or needs the frame for review.

### Samples and estimates
- A frame has been timed if it's finished, or failed by `--timeout`. One that crashed hasn't, but the time that it ran counts toward the estimates if it's longer than the shot's other frames suggest. Frames that have left the range don't count.
- A shot's samples go ahead of other shots' frames, but not of those that are due in the first half of its time, however long they would take. They only thin such a shot as a part of their own shot's least, or for a more important shot that they go ahead of. Its first frame still goes before a less important shot's extra frames, and before a shot that has missed its deadline, so many important shots for next week can thin tonight's.
- Plans don't change while samples are next in line, for at most the first quarter of a shot's time, which counts from its submission. Samples that have started hold up no other shot. In that quarter, their own shot's plan waits until one has been timed or a worker is free.

### Late shots
- A shot whose least won't fit gets what's left after the other shots' least and the more important shots' extra frames. So its samples wait like its other frames, except for its first frame while none has been timed.
- Whether a shot's least fits doesn't depend on which samples go ahead of it. If those then use up its time, it's found to be late once they've started.
- A shot that misses its deadline, or gains a planned frame after it, is late from that moment, even while samples are next in line. Failed frames don't make it late, and nor does a running frame that its spacing leaves out. While the journal can't be written, it's listed as late, but its notice waits.
- After its deadline a shot's spacing is fixed. Its waiting frames rank as if due in 24 hours, and get only spare time.
- Before its deadline, a shot isn't found to be late for its own running frames. But one that's already late stays so while they're all that's left, unless a finer spacing fits.
- A later deadline or a shorter range is acted on at once for a late shot, even while samples are next in line. If all that's left is running, it's on time unless its timed frames say that it will end too late.
- A late shot that's left with nothing to render, because its frames have ended or been trimmed, keeps its spacing, and its owner gets no notice of that.
- An owner is told once that a shot is late, also across a restart or `amend --every-frame`, unless it has been on time in between. So one `amend` that gives a finished, late shot both a later deadline and more frames than fit brings no second notice. But if the planner gives a late shot a new spacing, that notice says so again.
- A restart forgets how long the running frames had taken. So a shot with no timed frame that was only expected to be late may be called on time again for a while.

### Renders
- The queue doesn't read pictures to see if they're whole. A frame fails if its file is empty or isn't regular, or can't be saved.
- A failed frame stays failed until `retry`, after which it's skipped if its shot's spacing leaves it out. Its owner is told, unless another frame that's still listed has failed in the same way.
- `retry` looks for a frame's file under each `--extension` that its version has been rendered with.
- A render that dies within a tenth of a second before the daemon is told to stop doesn't fail its frame. The daemon waits that long after each failure.
- If the render command won't start or the journal can't be written, no frame fails for it. The daemon starts nothing for 30 seconds, and tries again.
- Nothing comes of a render whose frame has left its range, even if the frame joins again at once.
- No finished frame or log is ever deleted, even of a replaced or removed shot, but a frame's log is only of its latest render, and of any that was still being stopped when that began.

### Scenes
- A scene is read when it's submitted, once after a restart, and again whenever its file has been touched: written to, renamed, replaced, or given other times or permissions. A frame that was being rendered just then is rendered again, however its render ended. So is one if a folder or a link in its scene's name seems to have been moved during its render. Its shot doesn't sit out a second for a touch that workers have already waited for.
- An untouched scene isn't read again. So rule 3 relies on the file's inode, size and times, including the time of its last change, which can't be put back. It misses a write that moves none of them, as one through a memory map or on some network disks may. It also misses a name that's led to another file and back within one render, if that's done to the folder of scenes itself, behind a link, or to a folder that a file is then saved in.
- A scene is found to be missing or unreadable when one of its frames starts or ends, and is then looked for each second. Its five minutes begin afresh after a restart, and after a `retry` of a shot that had no frame left. While the folder of scenes is missing or empty they don't begin, even if that's because its only scene was removed.
- The 30 seconds for which workers wait for a shot begin when a free one first would have taken it. All free workers wait, however few frames it has left. Shots that share a scene share the wait, and shots with different scenes each get their own. A shot isn't waited for again until another of its frames finishes or the daemon restarts.
- A scene that's waited for is looked at each second. If it's found touched again or missing, the workers go to other shots from then on, and for a second at least.
- A shot that's waiting for its scene keeps its share of the night, and can be thinned or become late. No plan waits for its samples while the workers go to other shots.
- `submit` is refused if its scene is touched while it's being read, and later requests to change that shot wait their turn. It waits a minute for a very large scene, and then exits with 3. The shot is still queued when the reading ends, if its deadline hasn't passed by then.
- Until it's submitted again, a shot that was queued before scenes had checksums is judged by its scene's size and modification time, and `retry` accepts its frames' files with any extension.

### Requests and notices
- A version belongs to the operator if the operator replaces someone's shot. A user who isn't in /etc/passwd is named by number.
- A time of day is read in the client's time zone. If a change of the clocks makes it ambiguous, the earlier reading is taken.
- Frame numbers run from 0 to 999,999,999. The queue holds 2,000 shots and 1,000,000 frames, counting finished ones until they're removed.
- A request that's refused because the disk failed may still have reached the journal, and take effect if the daemon restarts before the disk works again. Likewise a reel that's refused at its last step may still be there, whole, if the disk won't let that step be undone.
- A notice that the operator's command fails to send within a minute is tried again after five, once the others have had their turn, and may arrive twice after a crash. Replacing or removing a shot drops its notices.
- A folder has held a queue if it has a journal in state/, even one with no shots. In one that hasn't, a socket named socket that nobody is listening on isn't counted as a file, and is replaced.

### Reels
- Reels are made one at a time, in the order that they were asked for. A reel is still made if its client leaves, or gives up after a minute.
- A reel shows the queue as it is when the look at its frames' files ends. If one of those files then goes before it's in the reel, the reel is begun again.
- A frame isn't usable in a reel if its name is a symbolic link, or if the daemon isn't allowed to look at it.
- A shot that's left out of a reel doesn't count toward its 50,000 pictures.
