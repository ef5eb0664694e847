# Notes

## Open questions about the spec
- **What makes a new version of a shot?** Submitting its name again does. Saving over the scene file doesn't, since that would throw away a night's work by accident. The frames that are left fail instead, so that two versions are never mixed.
- **How can a half-written frame be recognized?** The queue doesn't read pictures. It takes a frame as whole if the render command exited with 0, left no process running, and wrote a regular file that isn't empty. A renderer that exits with 0 on a short file needs a wrapper that checks it.
- **May a less important shot that needs every frame cause a more important one to be thinned?** Yes. Each shot first gets the least that it can be reviewed with, and priority shares out the rest.
- **Should skipped frames be rendered once the machine is idle?** They aren't, unless the whole of the next finer spacing fits before the deadline. A few more frames would make the spacing uneven.

## Rules that must always hold
1. Every frame of my shot is listed, as exactly one of finished, running, waiting, failed or skipped.
2. If I said that my shot needs every frame, none of its frames is ever skipped.
3. A half-written frame never counts as finished.
4. A frame from a version that I've replaced never counts as finished.
5. My shot is only thinned when the night looks too short, to every second or fourth frame, and never to give a less important shot more than it needs for review.
6. If my shot is thinned, I'm told.
7. Once the queue has accepted my shot or listed a frame as finished, a crash or a power cut doesn't lose it, and no other animator can replace or remove it.
