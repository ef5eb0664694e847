// Reads what `status` and `notices` print.
import ./machine { frames }

// A letter for each frame that `status` lists, where x is a failed one.
pub fn strip(shot: Str) -> Text { letters_of(frames("status {shot}")) }

pub fn letters_of(listing: Str) -> Text {
  var letters = ""
  for line in listing.lines() {
    [number, status, ..] = line.words().list() else continue
    if number.to_int() is none { continue }
    letters += if status == "failed" { "x" } else { status[..1] }
  }

  letters
}

// The messages of walk's notices, oldest first.
pub fn notices() -> List<Text> {
  listed = frames("notices")
  listed.lines().filter_map(line => copy line.cut_text("walk v1").1?.trim())
}
