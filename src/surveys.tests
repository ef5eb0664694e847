import file_details
import io
import system { FakeDisk }
import ./state { Queue }
import ./helpers/fixtures { queue_of }

with Fs, Disk, FileInfo, FileControl = FakeDisk.new()

fn file_of(frame: Int) -> Path { "q/frames/a/v1/a.000{frame}.exr" }

fn write(frame: Int, contents: Str = "picture") {
  Fs.write_file(file_of(frame).display(), contents)
}

// The frames of `a` that have been found, or none if the survey needs another turn.
fn Survey.turn(edit self, queue: Queue, length: Duration = 1s) -> List<Int>? {
  shot = queue.shots["a"]
  var time_left = length
  if not @advance("q", shot, "exr", edit time_left) { return none }
  found = List.filled_by(shot.frames.size, at => at).filter(offset => @has_found(shot, offset))
  found.map(offset => Int(shot.frame_number(offset)))
}

test "only a finished frame's own file is found, if it's regular and isn't empty" {
  for frame in [1, 2, 3, 4, 5] { write(frame) }
  Fs.denied = [file_of(5).display()]
  write(6, "")
  io.make_folders(file_of(7))
  file_details.make_symlink("a.0001.exr", file_of(8))
  Fs.write_file("q/frames/a/v1/a.0009.png", "picture")
  var survey = Survey.new()
  expect survey.turn(queue_of([("a", "frxwfffff")])) == [1]
}

test "a survey that has run out of time goes on in its next turn" {
  for frame in [1, 2] { write(frame) }
  var survey = Survey.new()
  expect survey.turn(queue_of([("a", "fr")]), 0s) is none
  expect survey.turn(queue_of([("a", "fr")])) == [1]
  expect survey.turn(queue_of([("a", "fr")]), 0s) == [1]
  expect survey.turn(queue_of([("a", "ff")]), 0s) is none
  expect survey.turn(queue_of([("a", "ff")])) == [1, 2]
}

test "a frame is looked at afresh if it's rendered again, or its shot is replaced" {
  write(1)
  var survey = Survey.new()
  expect survey.turn(queue_of([("a", "ff")])) == [1]
  expect survey.turn(queue_of([("a", "fr")])) == [1]
  write(2)
  expect survey.turn(queue_of([("a", "ff")])) == [1, 2]
  expect survey.turn(queue_of([("a", "ff"), ("a", "fff")])) == []
}

test "a survey follows its shot to another range, and only looks at the frames that join it" {
  for frame in [1, 3, 5, 6] { write(frame) }
  var survey = Survey.new()
  expect survey.turn(queue_of([("a", "fff")], first: 3)) == [3, 5]
  expect survey.turn(queue_of([("a", "ff")], first: 4), 0s) == [5]
  expect survey.turn(queue_of([("a", "fff")], first: 3), 0s) is none
  expect survey.turn(queue_of([("a", "fffffff")])) == [1, 3, 5, 6]
}
