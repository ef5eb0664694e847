// Makes one reel at a time, in short turns between the daemon's other work.
import system
import ./cuts { Row }
import ./reel_files { ReelDraft }
import ./state { Queue }
import ./surveys { Survey }

const shortest_turn = 5ms
const longest_turn = 250ms

// How long the daemon listens for other work between two turns.
pub const pause = 1ms

pub data Reel { name: Text, version: Int, rows: List<Row> }

pub type Reels {
  top: Path,
  extension: Text,
  turn_ends: MonotonicTime,
  stage: Stage? = none,
  abandoned: List<ReelDraft> = [],
}

type Stage = surveying(Survey) | writing(ReelDraft, rows: List<Row>)

pub fn Reels.new(take top: Path, extension: Str) -> Reels {
  Reels { top, extension, turn_ends: Clock.monotonic() }
}

pub fn Reels.needs_turn(self) -> Bool { @stage is not none or not @abandoned.is_empty() }

// A turn lasts as long as the other work since the last one did, so a busy daemon shares its time.
pub fn Reels.begin_turn(edit self) {
  now = Clock.monotonic()
  @turn_ends = now + min(max(now - @turn_ends, shortest_turn), longest_turn)

  var draft = @abandoned.pop() else return
  is_done = draft.discard(@turn_ends) catch e { return Log.line("can't remove a draft: {e}") }
  if not is_done { @abandoned.push(draft) }
}

// Returns none if the turn ends first. The next call then has to be for the same request.
pub fn Reels.make(edit self, queue: Queue, name: Str, named: [Text]) -> Reel? {
  match @stage.take() else :surveying(Survey.new()) {
    :surveying(survey) => @survey(survey, queue, name, named)
    :writing(draft, rows) => @write(draft, rows, name)
  }
}

fn Reels.survey(edit self, take survey: Survey, queue: Queue, name: Str, named: [Text]) -> Reel? {
  began = Clock.monotonic()
  names = if named.is_empty() { cuts.due_for_review(queue, Clock.now()) } else { copy named }
  var is_complete = true, time_left = @turn_ends - began
  for shot in Set.of(names) {
    if not survey.advance(@top, cuts.find(queue, shot), @extension, edit time_left) {
      is_complete = false
    }
  }

  if not is_complete {
    @stage = :surveying(survey)
    return none
  }

  // This is the moment that the reel shows.
  cut = cuts.clips(queue, names, survey)
  @write(ReelDraft.create(@top, name, @extension, cuts.pictures(cut)), cuts.rows(cut), name)
}

fn Reels.write(edit self, take draft: ReelDraft, take rows: List<Row>, name: Str) -> Reel? {
  {
    match draft.advance(@turn_ends) {
      :whole => return Reel { name, version: draft.publish(), rows }
      :unfinished => @stage = :writing(draft, rows)
      :frame_gone => {
        @abandoned.push(draft)
        @stage = :surveying(Survey.new())
      }
    }
  } catch e {
    @abandoned.push(draft)
    fail e
  }

  none
}
