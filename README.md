# Frames by Morning

A render queue that samples each shot to predict its cost, and then decides which shots can be finished before the review and which get evenly spaced frames. SPEC.md has the brief.
