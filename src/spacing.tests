import ./helpers/fixtures { evening, order, submission }

fn render_order(frames: Int) -> List<Int> {
  var shot = Shot.new(submission(order("a", frames)), 1), offsets = List<Int>()
  while next_frame(shot) is some(offset) {
    shot.start(offset, evening)
    offsets.push(offset)
  }

  offsets
}

expect render_order(10) == [0, 8, 4, 2, 6, 1, 3, 5, 7, 9]

test "a shot starts with up to eight samples, which cover it" {
  frames = each(1, 4, 5, 32, 33, 240, 256, 257)
  shot = Shot.new(submission(order("a", frames)), 1)
  offsets = render_order(frames)
  count = offsets.count(offset => is_sample(shot, offset))
  first = offsets[..count].sorted()
  expect first.all(offset => is_sample(shot, offset) and offset % 4 == 0)
  expect min(frames.ceil_div(4), 5) <= count <= 8
}
