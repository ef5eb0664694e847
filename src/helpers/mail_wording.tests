// Notices as `mail` returns them.

pub fn thinned(shot: Str, spacing: Str) -> Text {
  "{shot} v1: thinned to every {spacing} frame, which should be done by the deadline"
}

pub fn late(shot: Str, spacing: Str = "every frame") -> Text {
  "{shot} v1: {spacing} is planned, but won't be done by the deadline"
}

pub const on_time_again = "walk v1: there's now time for every frame"
pub const untimed = "walk v1: every frame is planned for now, but none has been timed yet"
