import file_details
import io
import system { FakeDisk }
import ./samples { queue_of }
import ./state { Queue }

with Fs, Disk, FileInfo, FileControl = FakeDisk.new()

fn file_of(frame: Int) -> Path { "q/frames/a/v1/a.000{frame}.exr" }

fn write(frame: Int, contents: Str = "picture") {
  Fs.write_file(file_of(frame).display(), contents)
}

// The frames of `a` that have been found, or none if the survey needs another turn.
fn Survey.turn(edit self, queue: Queue, length: Duration = 1s) -> List<Int>? {
  shot = queue.shots["a"]
  var time_left = length
  if not @advance("q", shot, "exr", edit time_left) { return none }
  List.filled_by(shot.frames.size, at => at + 1).filter(frame => @has_found(shot, frame - 1))
}

test "only a finished frame's own file is found, if it's regular and isn't empty" {
  for frame in [1, 2, 3, 4, 5] { write(frame) }
  Fs.denied = [file_of(5).display()]
  write(6, "")
  io.make_folders(file_of(7))
  file_details.make_symlink("a.0001.exr", file_of(8))
  Fs.write_file("q/frames/a/v1/a.0009.png", "picture")
  var survey = Survey.new()
  expect survey.turn(queue_of([("a", "frxwfffff")])) == [1]
}

test "a survey that has run out of time goes on in its next turn" {
  for frame in [1, 2] { write(frame) }
  var survey = Survey.new()
  expect survey.turn(queue_of([("a", "fr")]), 0s) is none
  expect survey.turn(queue_of([("a", "fr")])) == [1]
  expect survey.turn(queue_of([("a", "fr")]), 0s) == [1]
  expect survey.turn(queue_of([("a", "ff")]), 0s) is none
  expect survey.turn(queue_of([("a", "ff")])) == [1, 2]
}

test "a frame is looked at afresh if it's rendered again, or its shot is replaced" {
  write(1)
  var survey = Survey.new()
  expect survey.turn(queue_of([("a", "ff")])) == [1]
  expect survey.turn(queue_of([("a", "fr")])) == [1]
  write(2)
  expect survey.turn(queue_of([("a", "ff")])) == [1, 2]
  expect survey.turn(queue_of([("a", "ff"), ("a", "fff")])) == []
}
