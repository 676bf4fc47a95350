// Times of day and lengths of time, which are both counted in minutes.

pub const hour = 60
pub const quarter_hour = 15
pub const midnight = 24 * hour

pub type TimeOfDay = Int where 0 <= it <= midnight

// A span includes its start but not its end, so one can begin just as another ends.
pub data Span { start: Int, end: Int }

pub fn Span.minutes(self) -> Int { @end - @start }

pub fn Span.overlaps(self, other: Span) -> Bool {
  claim if @start < @end and other.start < other.end {
    result == (max(@start, other.start) < min(@end, other.end))
  }

  @start < other.end and other.start < @end
}

pub fn Span.covers(self, other: Span) -> Bool { @start <= other.start and other.end <= @end }

pub fn Span.label(self) -> Text { "{time_label(@start)}–{time_label(@end)}" }

pub fn time_label(time: Int) -> Text { "{time / hour}:{(time % hour).zero_pad(2)}" }

pub fn length_label(minutes: Int) -> Text {
  if minutes < hour { return "{minutes} min" }
  if minutes % hour == 0 { "{minutes / hour} h" } else { "{minutes / hour} h {minutes % hour} min" }
}

expect Span { start: 545, end: midnight }.label() == "9:05–24:00"
expect [45, 60, 135].map(length_label) == ["45 min", "1 h", "2 h 15 min"]
