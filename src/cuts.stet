// What a reel shows: which shots, and which frame in each of its pictures.
import ./shots { FrameNumber, Shot }
import ./state { Queue }
import ./surveys { Survey }

const max_pictures = 50_000
const review_window = 12h

pub type Refusal = not_queued(shot: Text) | nothing_due | no_pictures | too_many_pictures

pub fn Refusal.message(self) -> Text {
  match self {
    :not_queued(shot) => "there's no shot named {shot}"
    :nothing_due => "no shot is due within 12 hours of now, so name some"
    :no_pictures => "there's no finished frame to show"
    :too_many_pictures => "a reel holds at most {max_pictures.with_commas()} pictures"
  }
}

// One shot's part of a reel.
pub data Clip {
  shot: Text,
  version: Int,
  first: FrameNumber,
  // For each frame, the offset of the one that it shows. This is empty if the shot is left out.
  shown: List<Size>,
}

// A picture stands for `frame`, and is held if it shows another.
pub data Picture { shot: Text, version: Int, frame: Int, shown: Int }

// The shots of a reel that names none, in the order of `status`.
pub fn due_for_review(queue: Queue, now: Moment) -> List<Text> {
  claim every name: Text {
    result.has(name)
      == (queue.shots.get(name) is some(shot)
        and shot.order.deadline - now <= 12h
        and now - shot.order.deadline <= 12h)
  }

  due = queue.shots.keys().filter(name => {
    deadline = queue.shots[name].order.deadline
    deadline - now <= review_window and now - deadline <= review_window
  })

  due.sorted()
}

pub fn find(queue: Queue, name: Str) -> read Shot {
  queue.shots.get(name) else fail Refusal.not_queued(name)
}

spec fn is_usable(shot: Shot, survey: Survey, offset: Int) -> Bool {
  0 <= offset < shot.frames.size
    and shot.frames[offset] is :finished(_)
    and survey.has_found(shot, offset)
}

spec fn is_clip_of(clip: Clip, shot: Shot, survey: Survey) -> Bool {
  range = shot.order.range
  has_usable = any offset in 0..shot.frames.size { is_usable(shot, survey, offset) }
  clip.shot == shot.order.name
    and clip.version == shot.version
    and clip.first == range.first
    and clip.shown.size == (if has_usable { range.last - range.first + 1 } else { 0 })
    and every offset in clip.shown { is_usable(shot, survey, offset) }
}

fn fill_holes(usable: [Bool]) -> List<Size> {
  claim result.size == if usable.has(true) { usable.size } else { 0 }
  claim every offset in result { offset < usable.size and usable[offset] }

  // A frame shows the latest usable one up to itself, or else the first.
  claim every offset, chosen in result {
    every other in 0..usable.size {
      if usable[other] {
        if other <= offset { other <= chosen <= offset } else { chosen <= other }
      }
    }
  }

  var latest: Size = usable.find(true) else return []
  var shown = List<Size>()
  for offset, is_usable in usable {
    if is_usable { latest = offset }
    shown.push(latest)
  }

  shown
}

fn Clip.of(shot: Shot, survey: Survey) -> Clip {
  claim is_clip_of(result, shot, survey)

  usable = List.filled_by(
    shot.frames.size,
    offset => shot.frames[offset] is :finished(_) and survey.has_found(shot, offset),
  )
  Clip {
    shot: shot.order.name,
    version: shot.version,
    first: shot.order.range.first,
    shown: fill_holes(usable),
  }
}

// Returns a clip for each name.
pub fn clips(queue: Queue, names: [Text], survey: Survey) -> List<Clip> {
  // Each is of its shot's current version, covers its range and shows only finished frames.
  claim if succeeds {
    result.size == names.size and every at, clip in result {
      queue.shots.get(names[at]) is some(shot) and is_clip_of(clip, shot, survey)
    }
  }

  claim if succeeds { 1 <= result.sum(clip => clip.shown.size) <= 50_000 }

  // A long shot that's left out may be named thousands of times, so each is only worked out once.
  var by_name = Map<Text, Clip>(), cut = List<Clip>(), total = 0
  for done, name in names {
    invariant every known, clip in by_name {
      queue.shots.get(known) is some(shot) and is_clip_of(clip, shot, survey)
    }

    invariant cut.size == done and every at, clip in cut {
      queue.shots.get(names[at]) is some(shot) and is_clip_of(clip, shot, survey)
    }

    if not by_name.has(name) { by_name[name] = Clip.of(find(queue, name), survey) }
    total += by_name[name].shown.size
    if total > max_pictures { fail Refusal.too_many_pictures }
    cut.push(by_name[name])
  }

  if total == 0 {
    fail if names.is_empty() { Refusal.nothing_due } else { Refusal.no_pictures }
  }

  cut
}

fn Clip.pictures(self) -> List<Picture> {
  claim result.size == @shown.size
  claim every offset, picture in result {
    picture.shot == @shot
      and picture.version == @version
      and picture.frame - @first == offset
      and picture.shown - @first == @shown[offset]
  }

  List.filled_by(@shown.size, offset => Picture {
    shot: @shot,
    version: @version,
    frame: @first + offset,
    shown: @first + @shown[offset],
  })
}

pub fn pictures(cut: [Clip]) -> List<Picture> { cut.flat_map(clip => clip.pictures()) }

// What the caller is told of a clip. A shot that's left out has no start or end.
pub data Row { shot: Text, version: Int, start: Int?, end: Int?, rendered: Int, held: Int }

pub fn rows(cut: [Clip]) -> List<Row> {
  var listed = List<Row>(), total = 0
  for clip in cut {
    size = clip.shown.size
    rendered = clip.pictures().count(picture => picture.shown == picture.frame)
    listed.push(Row {
      shot: clip.shot,
      version: clip.version,
      start: if size > 0 { total + 1 } else { none },
      end: if size > 0 { total + size } else { none },
      rendered,
      held: size - rendered,
    })

    total += size
  }

  listed
}
