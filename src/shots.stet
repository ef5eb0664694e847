// A shot: what its owner asked for, and what has become of each of its frames.
import bytes { Bytes }
import system
import time
import ./digests { Digest }
import ./estimates
import ./plans { Plan }

// A name is also a folder's name and a command's argument, so it has few characters to choose from.
pub type ShotName = Text
  where is_shot_name(it),
    "has to be 1 to 100 letters, digits, dots, dashes or underscores, and start with a letter or digit"

fn is_shot_name(name: Str) -> Bool {
  first = name.get(0) else return false
  name.size <= 100
    and (first.is_letter() or first.is_digit())
    and name.bytes.all(byte => byte.is_letter() or byte.is_digit() or byte is '.' | '-' | '_')
}

// A file in the daemon's folder of scenes.
pub type SceneName = Text
  where is_scene_name(it), "has to be a path inside the folder of scenes, such as seq1/sh010.blend"

fn is_scene_name(path: Str) -> Bool {
  not path.has(0) and path.split('/').all(name => name is not "" | "." | "..")
}

pub type FrameNumber = Int where 0 <= it <= 999_999_999
pub type Priority = Int where 0 <= it <= 100

// Both ends are included.
pub data FrameRange { first: FrameNumber, last: FrameNumber } where first <= last

pub fn FrameRange.size(self) -> Size { @last - @first + 1 }

// How far a frame is from the first, or none if it's outside the range.
pub fn FrameRange.offset_of(self, frame: Int) -> Size? {
  if @first <= frame <= @last { frame - @first } else { none }
}

// Turns a list with an item for each frame of one range into a list for another.
pub fn carry_over<T: Copy>(items: [T], from: FrameRange, to: FrameRange, blank: T) -> List<T> {
  List.filled_by(to.size(), offset => {
    if from.offset_of(to.first + offset) is some(earlier) { items[earlier] } else { blank }
  })
}

pub FrameRange is Shown, FromText {
  misfit = "must be a frame or a range of frames, such as 1001-1240"

  fn text(self) -> Text { "{@first}-{@last}" }

  fn read(text: Str) -> FrameRange? {
    (before, after) = text.cut('-')
    first = try FrameNumber.of(try before.parse_digits(10))
    last = try FrameNumber.of(try (after else before).parse_digits(10))
    if first <= last { FrameRange { first, last } } else { none }
  }
}

// The account that the kernel reports at the other end of the socket.
pub data User { id: Int, name: Text }

// What an animator asks for.
pub data Order {
  name: ShotName,
  scene: SceneName,
  range: FrameRange,
  priority: Priority,
  deadline: Moment,
  needs_every_frame: Bool = false,
}

// The parts of an order that can change without making a new version. None leaves a part as it is.
pub data Amendment {
  priority: Priority? = none,
  deadline: Moment? = none,
  needs_every_frame: Bool? = none,
  range: FrameRange? = none,
}

// What the scene's file was like when it was submitted. Earlier builds saved no digest.
pub data SceneStamp { size: Int, modified: system.FileTime, digest: Digest? = none }

pub data Submission { order: Order, owner: User, stamp: SceneStamp, at: Moment }

// How long a render took.
pub type RenderTime = time.Milliseconds where it >= 0s

pub type Failure =
  | exited(code: Int)
  | killed(signal: Int)
  | timed_out(after: RenderTime)
  | needs_terminal
  | left_processes
  | no_output
  | scene_changed
  | scene_unreadable(reason: Text)
  | not_saved(reason: Text)

pub fn Failure.message(self) -> Text {
  match self {
    :exited(code) => "the render command exited with {code}"
    :killed(signal) => "the render command was killed by signal {signal}"
    :timed_out(_) => "the render command took too long"
    :needs_terminal => "the render command tried to use the terminal"
    :left_processes => "the render command left a process running"
    :no_output => "the render command wrote no frame"
    :scene_changed => "the scene has changed since it was submitted, so submit it again"
    :scene_unreadable(reason) => "the scene can't be read: {reason}"
    :not_saved(reason) => "the frame couldn't be saved: {reason}"
  }
}

// How a render ended. If it was interrupted, that's no fault of the frame's, which waits again.
pub type Outcome = finished(took: RenderTime) | failed(Failure) | interrupted

pub type Frame =
  | pending
  | running(since: Moment)
  | finished(took: RenderTime)
  | failed(Failure)  // it never started, or its time wasn't saved
  | failed_after(Failure, took: RenderTime)

fn Frame.failure(self) -> read Failure? {
  match self {
    :failed(failure) | :failed_after(failure, _) => failure
    :pending | :running(_) | :finished(_) => none
  }
}

// What a frame is listed as.
pub type Status = finished | running | waiting | failed | skipped

pub type News =
  | replanned(Plan)
  | restored_as_asked(Plan)
  | restored_untimed  // to every frame and on time, with nothing to go by
  | failed(frame: FrameNumber, failure: Failure)

// Something that a shot's owner should know.
pub data Notice { at: Moment, news: News }

// The plan that an owner expects after reading these notices.
pub spec fn last_told(notices: [Notice]) -> Plan {
  latest = notices.last_where(notice => notice.news is not :failed(_, _))
  if latest?.news is some(:replanned(plan) | :restored_as_asked(plan)) { plan } else { Plan {} }
}

pub fn News.message(self) -> Text {
  match self {
    :replanned(plan) if plan.is_late() =>
      "{plan.stride.words} is planned, but won't be done by the deadline"
    :replanned(Plan { stride: :every_frame, .. }) => "there's now time for every frame"
    :replanned(plan) => "thinned to {plan.stride.words}, which should be done by the deadline"
    :restored_as_asked(_) => "every frame is now planned, as asked"
    :restored_untimed => "every frame is planned for now, but none has been timed yet"
    :failed(frame, failure) => "frame {frame} failed, and others may: {failure.message()}"
  }
}

// One version of a shot. A frame's offset is how far it is from the first one.
pub type Shot {
  pub readonly order: Order,
  pub readonly owner: User,
  pub readonly stamp: SceneStamp,
  pub readonly version: Int,
  pub readonly submitted: Moment,
  pub readonly frames: List<Frame>,
  pub readonly plan: Plan = Plan {},
  pub readonly notices: List<Notice> = [],
  pub readonly notices_sent: Size = 0,
  pub readonly extensions: List<Text> = [],  // those that its frames have been rendered with
}
  // No frame is ever left off the list.
  claim @frames.size == @order.range.last - @order.range.first + 1
  // A shot that needs every frame is never thinned.
  claim if @order.needs_every_frame { @plan.stride is :every_frame }
  // If a shot is thinned, the latest notice of its plan says how.
  claim @plan.stride is :every_frame or last_told(@notices).stride == @plan.stride
  // If it's late, that notice says so.
  claim if @plan.is_late() { last_told(@notices).is_late() }
  // There's a new notice each time that it becomes late, or stops being so with frames to go.
  claim every method {
    @plan.is_late() == (old @plan).is_late()
      or (@notices.size > (old @notices).size and last_told(@notices).is_late() == @plan.is_late())
      or (not @plan.is_late() and not @has_planned_frames_left())
  }
  // No notice is ever changed or dropped.
  claim every method { (old @notices).is_prefix_of(@notices) }

pub Shot is Bytes

pub fn Shot.new(take submission: Submission, version: Int) -> Shot {
  Submission { order, owner, stamp, at } = take submission
  frames = List.filled(order.range.size(), Frame.pending)
  Shot { order, owner, stamp, version, submitted: at, frames }
}

pub fn Shot.frame_number(self, offset: Size) -> FrameNumber { @order.range.first + offset }

pub fn Shot.status(self, offset: Size) -> Status {
  claim if @order.needs_every_frame { result is not :skipped }

  claim if result is :skipped { @plan.stride is not :every_frame }

  // Thinning never leaves a gap of more than three frames.
  claim if offset % 4 == 0 { result is not :skipped }
  claim (result is :finished) == (@frames[offset] is :finished(_))

  match @frames[offset] {
    :pending => if @plan.stride.includes(offset) { :waiting } else { :skipped }
    :running(_) => :running
    :finished(_) => :finished
    :failed(_) | :failed_after(_, _) => :failed
  }
}

pub fn Shot.count(self, status: Status) -> Size {
  claim result == range_list(0, @frames.size).count(offset => @status(offset) == status)

  var total = 0
  for offset in 0..@frames.size {
    if @status(offset) == status { total += 1 }
  }

  total
}

// Whether a frame of the planned spacing is running or waiting.
pub fn Shot.has_planned_frames_left(self) -> Bool {
  claim result == any offset in 0..@frames.size {
    offset % @plan.stride.step == 0 and @status(offset) is :running | :waiting
  }

  for offset, frame in @frames {
    if frame is :pending | :running(_) and @plan.stride.includes(offset) { return true }
  }

  false
}

// Only a waiting frame can start.
pub fn Shot.start(edit self, offset: Size, now: Moment) {
  if offset < @frames.size and @status(offset) is :waiting { @frames[offset] = :running(now) }
}

// Only a running frame can end.
pub fn Shot.end(edit self, offset: Size, outcome: Outcome, now: Moment) {
  some(:running(since)) = @frames.get(offset) else return
  match outcome {
    :finished(took) => @frames[offset] = :finished(took)
    :interrupted => @frames[offset] = :pending
    :failed(failure) => {
      @announce_failure(offset, failure, now)
      took = max(now - since, 0s)  // The clock may have been set back.
      @frames[offset] = :failed_after(failure, took)
    }
  }
}

// Fails every frame that hasn't started.
pub fn Shot.abandon(edit self, failure: Failure, now: Moment) {
  first = @frames.find(:pending) else return
  @announce_failure(first, failure, now)
  for offset in first..@frames.size {
    if @frames[offset] is :pending { @frames[offset] = :failed(failure) }
  }
}

// A broken scene fails every frame in the same way, and its owner only needs to hear that once.
fn Shot.announce_failure(edit self, offset: Size, failure: Failure, now: Moment) {
  if @frames.any(frame => frame.failure()?.message() == failure.message()) { return }

  @notices.push(Notice { at: now, news: :failed(@frame_number(offset), failure) })
}

fn news_of(plan: Plan, frames: [Frame]) -> News {
  if plan == Plan {} and not estimates.has_timed_frame(frames) {
    :restored_untimed
  } else {
    :replanned(plan)
  }
}

// Whatever the planner proposes, a shot that needs every frame keeps them.
pub fn Shot.adopt(edit self, proposed: Plan, now: Moment) {
  claim @plan.stride == proposed.stride or @order.needs_every_frame
  claim if @plan.stride != (old @plan).stride or @plan.is_late() != (old @plan).is_late() {
    @notices == old @notices + [Notice { at: now, news: news_of(@plan, @frames) }]
  }

  plan = if @order.needs_every_frame { Plan { ..proposed, stride: :every_frame } } else { proposed }
  if plan.stride != @plan.stride or plan.is_late() != @plan.is_late() {
    @notices.push(Notice { at: now, news: news_of(plan, @frames) })
  }

  @plan = plan
}

// There's no notice, since what's left may have failed or been trimmed rather than found time for.
pub fn Shot.catch_up(edit self) {
  if not @has_planned_frames_left() { @plan.outlook = :on_time }
}

pub fn Shot.mark_sent(edit self, index: Size) {
  if index == @notices_sent and index < @notices.size { @notices_sent += 1 }
}

pub fn Shot.note_extension(edit self, extension: Str) { @extensions.push_unique(extension) }

// The builds that saved no digest saved no extensions either.
pub fn Shot.may_have_used(self, extension: Str) -> Bool {
  @stamp.digest is none or @extensions.has(extension)
}

// Takes back the failed frames, and the finished ones at the offsets in `lost`.
pub fn Shot.retry(edit self, lost: [Size]) {
  for offset in lost {
    if @frames.get(offset) is some(:finished(_)) { @frames[offset] = :pending }
  }

  for offset in 0..@frames.size {
    if @frames[offset].failure() is not none { @frames[offset] = :pending }
  }
}

// Whether a shot has every term of an amendment, and each frame that it had and still has is as it
// was. A frame that has joined is yet to be rendered.
pub spec fn is_amended(shot: Shot, was: Shot, terms: Amendment) -> Bool {
  shot.order.range == (terms.range else was.order.range)
    and shot.order.priority == (terms.priority else was.order.priority)
    and shot.order.deadline == (terms.deadline else was.order.deadline)
    and shot.order.needs_every_frame == (terms.needs_every_frame else was.order.needs_every_frame)
    and shot.order.scene == was.order.scene
    and shot.stamp == was.stamp
    and shot.version == was.version
    and shot.owner == was.owner
    and every offset, frame in shot.frames {
      frame
        == (was.frames.get(shot.order.range.first + offset - was.order.range.first) else :pending)
    }
}

pub fn Shot.amend(edit self, amendment: Amendment, now: Moment) {
  claim is_amended(self, old self, amendment)

  // A shot that needs every frame goes on needing them, unless the amendment says otherwise.
  claim @order.needs_every_frame
    == (amendment.needs_every_frame else (old @order).needs_every_frame)

  // The owner is told just if this gives the shot its frames back.
  claim @notices
    == if @plan.stride != (old @plan).stride {
      old @notices + [Notice { at: now, news: :restored_as_asked(@plan) }]
    } else {
      old @notices
    }

  stride = @plan.stride
  @amend_without_notice(amendment)
  if @plan.stride != stride {
    @notices.push(Notice { at: now, news: :restored_as_asked(@plan) })
  }
}

// An earlier build's amendment sent no notice, so reading it back does only this much.
pub fn Shot.amend_without_notice(edit self, amendment: Amendment) {
  claim is_amended(self, old self, amendment)
  claim @order.needs_every_frame
    == (amendment.needs_every_frame else (old @order).needs_every_frame)

  claim @notices == old @notices

  if amendment.range is some(range) {
    @frames = carry_over(@frames, @order.range, range, Frame.pending)
    @order.range = range
  }

  @order.priority = amendment.priority else @order.priority
  @order.deadline = amendment.deadline else @order.deadline
  @order.needs_every_frame = amendment.needs_every_frame else @order.needs_every_frame
  if @order.needs_every_frame { @plan.stride = :every_frame }
}
