import system { FakeDisk }
import ./frame_files
import ./helpers/fixtures { evening, queue_of }

with Fs, Disk, FileInfo, FileControl = FakeDisk.new()

// Each shot's first nine frames have files, whether or not they're finished.
fn cut_of(queue: Queue, names: [Text]) -> List<Clip> {
  var survey = Survey.new(), time_left = 1s
  for name, shot in queue.shots {
    for frame in 1..=9 {
      Fs.write_file(frame_files.finished_file("q", name, shot.version, frame, "exr").display(), "x")
    }

    expect survey.advance("q", shot, "exr", edit time_left)
  }

  clips(queue, names, survey)
}

test "a hole shows the frame before it, or else the first, and a shot with none is left out" {
  queue = queue_of([("hero", "ff"), ("walk", "xrffwxf"), ("run", "f"), ("run", "rw")])
  cut = cut_of(queue, ["hero", "run", "walk", "hero"])
  expect pictures(cut).map(picture => picture.frame) == [1, 2, 1, 2, 3, 4, 5, 6, 7, 1, 2]
  expect pictures(cut).map(picture => picture.shown) == [1, 2, 3, 3, 3, 4, 4, 4, 7, 1, 2]
  expect rows(cut) == [
    Row { shot: "hero", version: 1, start: 1, end: 2, rendered: 2, held: 0 },
    Row { shot: "run", version: 2, start: none, end: none, rendered: 0, held: 0 },
    Row { shot: "walk", version: 1, start: 3, end: 9, rendered: 3, held: 4 },
    Row { shot: "hero", version: 1, start: 10, end: 11, rendered: 2, held: 0 },
  ]
}

test "a reel has 1 to 50,000 pictures, not counting the shots that are left out" {
  queue = queue_of([("one", "f"), ("half", "f" + "w".repeat(24_999)), ("vast", "w".repeat(50_001))])
  expect pictures(cut_of(queue, ["half", "vast", "half"])).size == 50_000
  expect cut_of(queue, ["half", "one", "half"]) fails :too_many_pictures
  expect cut_of(queue, ["vast"]) fails :no_pictures
  expect cut_of(queue, []) fails :nothing_due
  expect cut_of(queue, ["one", "nobody"]) fails :not_queued("nobody")
}

test "a shot is due for review from 12 hours before its deadline until 12 hours after" {
  (queue, deadline) = (queue_of([("b", "w"), ("a", "f")]), evening + 10h)
  for now in [deadline - 12h, deadline, deadline + 12h] {
    expect due_for_review(queue, now) == ["a", "b"]
  }

  for now in [deadline - 12h - 1ms, deadline + 12h + 1ms] {
    expect due_for_review(queue, now).is_empty()
  }
}
