// The order in which a shot's frames are rendered: the most widely spaced first, and then the ones
// halfway between those. Each pass includes all the earlier ones, so thinning wastes no sample.
import ./shots { Shot }

pub const max_samples = 8

// The widest spacing, among the powers of two, that has the frame at this offset.
pub fn widest(offset: Size) -> Int {
  if offset == 0 { 1 << 62 } else { offset & -offset }
}

// Samples are never closer than every fourth frame, which is as thin as a shot gets.
pub fn between_samples(frame_count: Size) -> Int {
  var gap = 4
  while gap * max_samples < frame_count { gap *= 2 }
  gap
}

pub fn is_sample(shot: Shot, offset: Size) -> Bool {
  offset % between_samples(shot.frames.size) == 0
}

// The offset of the frame that this shot should render next.
pub fn next_frame(shot: Shot) -> Size? {
  claim if result is some(offset) {
    offset < shot.frames.size and shot.status(offset) is :waiting
  }

  claim if result is none {
    every offset in 0..shot.frames.size { shot.status(offset) is not :waiting }
  }

  var best: Size? = none
  for offset in 0..shot.frames.size {
    if shot.status(offset) is not :waiting { continue }
    if best is some(earlier) and widest(earlier) >= widest(offset) { continue }
    best = offset
  }

  best
}
