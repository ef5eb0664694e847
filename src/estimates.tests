import ./helpers/fixtures { evening }

test "a frame is estimated from its neighbors, and from the nearest one at either end" {
  frames: [Frame] = [
    :pending,
    :finished(10s),
    :pending,
    :failed(:exited(1)),
    :finished(40s),
    :pending,
  ]
  expect frame_times(frames, evening) == [10s, 10s, 20s, 30s, 40s, 40s]
}

test "running frames are used only until one has finished" {
  expect frame_times([:pending, :pending], evening) is none
  expect frame_times([:running(evening - 5m), :pending], evening) == [5m, 5m]
  expect frame_times([:running(evening + 5m), :pending], evening) == [0s, 0s]
  expect frame_times([:running(evening - 5m), :finished(1m)], evening) == [1m, 1m]
}

test "a frame that timed out makes its neighbors look slow" {
  timed_out = each(Frame.failed(:timed_out(1h)), Frame.failed_after(:timed_out(1h), 61m))
  expect frame_times([timed_out, :pending], evening) == [1h, 1h]
}

test "a frame that crashed can only make its neighbors look slower" {
  crashed = Frame.failed_after(:killed(9), 5m)
  expect frame_times([crashed, :pending], evening) == [5m, 5m]
  expect frame_times([:finished(1m), :pending, crashed], evening) == [1m, 3m, 5m]
  expect frame_times([:finished(9m), :pending, crashed], evening) == [9m, 9m, 9m]
  expect frame_times([crashed, :pending, :running(evening - 9m)], evening) == [9m, 9m, 9m]
}

test "matches a plain model, to the microsecond" (seconds: List<u16?>) {
  frames = seconds.map(time => if time is some(n) { Frame.finished(1s * n) } else { Frame.pending })
  times = frame_times(frames, evening) else {
    expect seconds.all(time => time is none)
    return
  }

  expect times.size == frames.size
  for at in 0..frames.size {
    before = seconds[..at + 1].find_last_where(time => time is not none)
    after = seconds[at..].find_where(time => time is not none).map(distance => at + distance)
    left = before else after else panic("a frame is timed")
    right = after else left
    (low, high) = (F64(seconds[left] else 0), F64(seconds[right] else 0))
    share = if left == right { 0.0 } else { F64(at - left) / F64(right - left) }
    expect (times[at].float_seconds() - (low + (high - low) * share)).abs() < 0.0000011
  }
}
