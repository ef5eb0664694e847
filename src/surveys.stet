// Finds out which finished frames have files that a reel can show. That can take many turns, and
// the queue goes on changing between them.
import ./frame_files
import ./shots { FrameRange, Shot }

pub type Survey { by_version: Map<(Text, Int), Findings> = Map() }

// A look for each frame of the range that a shot had in the last turn.
type Findings { range: FrameRange, looks: List<Look> }

type Look = not_yet | found | not_found

pub fn Survey.new() -> Survey { Survey {} }

// Looks at a shot's finished frames, and returns false if some are left for another turn. Call it
// in every turn, so that it notices each frame that's taken back.
pub fn Survey.advance(
  edit self,
  top: Path,
  shot: Shot,
  extension: Str,
  edit time_left: Duration,
) -> Bool {
  range = shot.order.range
  edit findings = @by_version.get_or_insert_by((shot.order.name, shot.version), () => Findings {
    range,
    looks: List.filled(range.size(), Look.not_yet),
  })

  if findings.range != range {
    findings.looks = shots.carry_over(findings.looks, findings.range, range, Look.not_yet)
    findings.range = range
  }

  edit looks = findings.looks
  var is_complete = true
  for offset, frame in shot.frames {
    if frame is not :finished(_) {
      looks[offset] = :not_yet
    } else if looks[offset] is :not_yet {
      is_complete = time_left > 0s
      if not is_complete { continue }
      (number, began) = (shot.frame_number(offset), Clock.monotonic())
      file = frame_files.finished_file(top, shot.order.name, shot.version, number, extension)
      looks[offset] = if frame_files.has_picture(file) { :found } else { :not_found }

      // Only looking counts, or going over a full queue again could use up every turn.
      time_left -= Clock.monotonic() - began
    }
  }

  is_complete
}

// Whether a frame's file was found to be regular, and not empty.
pub fn Survey.has_found(self, shot: Shot, offset: Size) -> Bool {
  findings = @by_version.get((shot.order.name, shot.version)) else return false
  findings.looks.get(shot.order.range.first + offset - findings.range.first) is some(:found)
}
