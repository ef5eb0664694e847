// Reads what `status` and `notices` print.
import ./machine { frames }

// What the first row of a printed table has under a heading.
pub fn column_in(printed: Str, heading: Str) -> Text {
  at = cells(printed.lines()[0]).find(heading) else panic("it's a heading")
  cells(printed.lines()[1])[at]
}

// Columns are at least two spaces apart, and the words in one cell only one.
fn cells(row: Str) -> List<Text> {
  row.split_text("  ").filter(cell => not cell.is_blank()).map(cell => Text(cell.trim()))
}

pub fn column(shot: Str, heading: Str) -> Text { column_in(frames("status {shot}"), heading) }

// The number and the status of each frame in what `status SHOT` has printed.
fn frame_lines(listing: Str) -> List<(Int, Text)> {
  listing.lines().filter_map(line => {
    [number, status, ..] = line.words().list() else return none
    (try number.to_int(), Text(status))
  })
}

// The frames that `status walk` lists with this status.
pub fn listed(status: Str) -> List<Int> {
  lines = frame_lines(frames("status walk"))
  lines.filter_map(((frame, word)) => if word == status { frame } else { none })
}

// A letter for each frame that `status` lists, where x is a failed one.
pub fn strip(shot: Str) -> Text { letters_of(frames("status {shot}")) }

pub fn letters_of(listing: Str) -> Text {
  frame_lines(listing)
    .map(((_, status)) => if status == "failed" { "x" } else { Text(status[..1]) })
    .join("")
}

// The messages of walk's notices, oldest first.
pub fn notices() -> List<Text> {
  printed = frames("notices")
  printed.lines().filter_map(line => copy line.cut_text("walk v1").1?.trim())
}
