// What the queue intends for a shot.

pub table Stride | step: Int | words: Str {
  every_frame    | 1         | "every frame"
  every_second   | 2         | "every second frame"
  every_fourth   | 4         | "every fourth frame"
}

// Whether the frame at this offset from the shot's first is rendered.
pub fn Stride.includes(self, offset: Size) -> Bool { offset % @step == 0 }

pub type Outlook =
  | on_time
  | late         // it won't be done, but some of the night is set aside for it
  | crowded_out  // it won't be done, and only runs when no other shot can

// What's left of a shot that has missed its deadline is ranked as if it were due in this long. So
// it waits for tonight's shots, but not for next week's.
pub const overdue_horizon = 24h

pub data Plan { stride: Stride = :every_frame, outlook: Outlook = :on_time }

pub fn Plan.is_late(self) -> Bool { @outlook is not :on_time }
