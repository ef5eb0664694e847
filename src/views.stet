// Lays out the daemon's replies for a person to read.
import unicode { Align }
import zone { Zone }
import ./cuts { Row }
import ./reports { FrameLine, Listing, NoticeLine, Summary }

const date_and_time = "%Y-%m-%d %H:%M"

pub fn overview(summaries: [Summary], local: Zone) -> Text {
  if summaries.is_empty() { return "The queue is empty.\n" }
  header: List<Text> = [
    "SHOT", "VERSION", "OWNER", "PRIORITY", "DUE", "FINISHED", "RUNNING", "WAITING", "FAILED",
    "SKIPPED", "PLAN",
  ]
  lay_out([header] + summaries.map(summary => summary_row(summary, local)))
}

fn summary_row(summary: Summary, local: Zone) -> List<Text> {
  Summary { order, owner, version, plan, is_late, counts } = summary
  [
    order.name,
    "{version}",
    owner,
    "{order.priority}",
    local.format(date_and_time, order.deadline),
    "{counts.finished}",
    "{counts.running}",
    "{counts.waiting}",
    "{counts.failed}",
    "{counts.skipped}",
    if is_late { "{plan.stride.words}, late" } else { plan.stride.words },
  ]
}

pub fn listing(shot: Listing, folder: Str, local: Zone) -> Text {
  frames = lay_out(shot.frames.map(frame_row))
  "{overview([shot.summary], local)}\nFinished frames go in {folder}\n\n{frames}"
}

fn frame_row(line: FrameLine) -> List<Text> {
  detail = line.problem
    else line.took.map(length_of_time)
    else line.estimate.map(estimate => "about {length_of_time(estimate)}")
    else ""
  ["{line.frame}", line.status.name, detail]
}

pub fn notices(lines: [NoticeLine], local: Zone) -> Text {
  if lines.is_empty() { return "There are no notices for you.\n" }
  lay_out(lines.map(line => [
    local.format(date_and_time, line.at),
    "{line.shot} v{line.version}",
    line.message,
  ]))
}

pub fn reel(rows: [Row], folder: Str) -> Text {
  header: List<Text> = ["SHOT", "VERSION", "START", "END", "RENDERED", "HELD"]
  "{lay_out([header] + rows.map(reel_row))}\nThe reel is in {folder}\n"
}

fn reel_row(row: Row) -> List<Text> {
  [
    row.shot,
    "{row.version}",
    row.start.map(start => "{start}") else "-",
    row.end.map(end => "{end}") else "-",
    "{row.rendered}",
    "{row.held}",
  ]
}

fn lay_out(rows: [List<Text>]) -> Text {
  unicode.format_table(rows, List.filled(rows[0].size, Align.left))
}

fn length_of_time(span: Duration) -> Text {
  seconds = span.seconds()
  if seconds < 60 { return "{span.float_seconds().to_fixed(1)}s" }
  if seconds < 3600 { return "{seconds / 60}m{(seconds % 60).zero_pad(2)}s" }
  "{seconds / 3600}h{(seconds / 60 % 60).zero_pad(2)}m"
}

expect [1.5s, 65s, 26h + 5m].map(length_of_time) == ["1.5s", "1m05s", "26h05m"]
