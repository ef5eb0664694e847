test "a range is two frames with a dash between them, or one frame" {
  expect FrameRange.read("1001-1240") == FrameRange { first: 1001, last: 1240 }
  expect FrameRange.read("7") == FrameRange { first: 7, last: 7 }
  expect FrameRange.read(each("", "-", "5-", "-5", "9-8", "1-2-3", "a", "1-1000000000")) is none
}

test "a name can't leave its folder or pass for an option" {
  expect is_shot_name(each("sh010", "010_a-b.c"))
  expect not is_shot_name(each("", "..", ".a", "-a", "a/b", "a b", "a\n"))
  expect is_shot_name("a".repeat(100)) and not is_shot_name("a".repeat(101))
}

test "a scene can't be outside the folder of scenes" {
  expect is_scene_name(each("a.blend", "seq 1/-a.blend"))
  expect not is_scene_name(each("", "/etc/passwd", "../a", "a/../../b", "a//b", "a/", "a\0"))
}

test "a frame's item is carried over to any range that has it" {
  (first, size) = (each(0..9), each(1..9))
  (from, to) = (FrameRange { first: 3, last: 5 }, FrameRange { first, last: first + size - 1 })
  by_frame = "...abc..........".bytes
  expect carry_over("abc".bytes, from, to, '.') == by_frame[first..first + size]
}
