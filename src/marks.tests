fn wait_after(changed_ms: Int, now_ms: Int) -> Duration {
  time = FileTime.of(Moment.from_ms(changed_ms))
  mark = Mark { device: 1, inode: 1, size: 1, modified: FileTime.from_seconds(0), changed: time }
  mark.time_to_settle(Moment.from_ms(now_ms))
}

test wait_after {
  1500, 1505 => 15ms
  1500, 1600 => 0s
  1000, 1600 => 1400ms
  1000, 9000 => 0s
  9500, 1000 => 20ms
}
