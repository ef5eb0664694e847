// A shot: what its owner asked for, and what has become of each of its frames.

// A name is also a folder's name and a command's argument, so it has few characters to choose from.
pub type ShotName = Text
  where is_shot_name(it),
    "has to be 1 to 100 letters, digits, dots, dashes or underscores, and start with a letter or digit"

fn is_shot_name(name: Str) -> Bool {
  first = name.get(0) else return false
  name.size <= 100
    and (first.is_letter() or first.is_digit())
    and name.bytes.all(byte => byte.is_letter() or byte.is_digit() or byte is '.' | '-' | '_')
}

pub type FrameNumber = Int where 0 <= it <= 999_999_999
pub type Priority = Int where 0 <= it <= 100

// Both ends are included.
pub data FrameRange { first: FrameNumber, last: FrameNumber } where first <= last

pub fn FrameRange.size(self) -> Size { @last - @first + 1 }

pub FrameRange is Shown, FromText {
  misfit = "must be a frame or a range of frames, such as 1001-1240"

  fn text(self) -> Text { "{@first}-{@last}" }

  fn read(text: Str) -> FrameRange? {
    (before, after) = text.cut('-')
    first = try FrameNumber.of(try before.parse_digits(10))
    last = try FrameNumber.of(try (after else before).parse_digits(10))
    if first <= last { FrameRange { first, last } } else { none }
  }
}

// The account that the kernel reports at the other end of the socket.
pub data User { id: Int, name: Text }

// What an animator asks for.
pub data Order {
  name: ShotName,
  scene: Text,
  range: FrameRange,
  priority: Priority,
  deadline: Moment,
  needs_every_frame: Bool = false,
}

pub type Shot {
  pub readonly order: Order,
  pub readonly owner: User,
  pub readonly version: Int,
  pub readonly submitted: Moment,
}

pub fn Shot.new(take order: Order, take owner: User, version: Int, submitted: Moment) -> Shot {
  Shot { order, owner, version, submitted }
}
