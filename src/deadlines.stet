// Reads a deadline as an animator would write it.
import time
import zone { Zone }

pub type Deadline = time_of_day(time.TimeOfDay) | after(Duration) | at(Moment)

pub Deadline is Shown, FromText {
  misfit = "must be a time such as 09:00, 8h or 2027-03-02T09:00:00Z"

  fn text(self) -> Text {
    match self {
      :time_of_day(clock_time) => "{clock_time}"
      :after(span) => time.format_duration(span)
      :at(moment) => "{moment}"
    }
  }

  fn read(text: Str) -> Deadline? {
    if time.TimeOfDay.parse(if text.size == 4 { "0{text}" } else { text }) is some(clock_time) {
      return :time_of_day(clock_time)
    }

    if time.parse_duration(text) is some(span) { return :after(span) }
    :at(try time.parse(text))
  }
}

// A time of day means the next time that the local clock shows it. Returns none past the year 9999.
pub fn Deadline.moment(self, now: Moment, local: Zone) -> Moment? {
  match self {
    :at(moment) => moment
    :after(span) => if (now + span).ms() <= time.max_millis { now + span } else { none }
    :time_of_day(clock_time) => {
      today = local.to_local(now).date
      moment = earliest(local, today, clock_time)
      if moment > now { moment } else { earliest(local, try today.plus_days(1), clock_time) }
    }
  }
}

// When the clocks change, a local time can be read in two ways, and it's safer to be early.
fn earliest(local: Zone, date: time.Date, clock_time: time.TimeOfDay) -> Moment {
  match local.to_moment(zone.LocalTime { date, time: clock_time }) {
    :unique(moment) | :ambiguous(moment, _) | :skipped(moment, _) => moment
  }
}
