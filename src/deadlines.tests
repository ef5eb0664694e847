fn in_berlin(deadline: Str, now: Str) -> Text? {
  berlin = try zone.parse_posix("CET-1CEST,M3.5.0,M10.5.0/3")
  moment = try (try Deadline.read(deadline)).moment(try time.parse(now), berlin)
  "{time.Timestamp.of(moment)}"
}

test "a time of day is the next one" {
  expect in_berlin(each("09:00", "9:00"), "2027-03-01T18:00:00+01:00") == "2027-03-02T08:00:00Z"
  expect in_berlin("09:00", "2027-03-02T00:30:00+01:00") == "2027-03-02T08:00:00Z"
  expect in_berlin("09:00", "2027-03-02T09:00:00+01:00") == "2027-03-03T08:00:00Z"
}

test "the night is shorter when the clocks go forward" {
  expect in_berlin("09:00", "2027-03-27T18:00:00+01:00") == "2027-03-28T07:00:00Z"
}

test "a deadline can be a length of time or a moment" {
  expect in_berlin("1h30m", "2027-03-01T18:00:00Z") == "2027-03-01T19:30:00Z"
  expect in_berlin("2027-03-05T10:00:00+01:00", "2027-03-01T18:00:00Z") == "2027-03-05T09:00:00Z"
  expect Deadline.read(each("", "9", "25:00", "tomorrow")) is none
}

test "a deadline that can't be written as a date is refused" {
  expect in_berlin("99999999h", "2027-03-01T18:00:00Z") is none
}
