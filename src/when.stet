// A date, and perhaps a time on it.
import ./calendars { Minute, show_time }
import ./days { Day, show }

pub data When { day: Day, time: Minute? }

// Its place in a timetable, where a missing time comes after any other.
pub fn When.place(self) -> (Int, Int) { (@day, @time else (24 * 60)) }

// For the order of dependent deadlines, a missing time is neither before nor after another.
pub fn When.is_before(self, other: When) -> Bool {
  if @day != other.day { return @day < other.day }
  @time is some(own) and other.time is some(others) and own < others
}

pub fn When.show(self) -> Text {
  if @time is some(time) { "{show(@day)} {show_time(time)}" } else { show(@day) }
}
