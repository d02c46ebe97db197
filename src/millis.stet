// Lengths of time, and readings of a node's clock, in whole milliseconds.
import time

pub type Millis = Int

// Reads a length such as 500ms, 1.5s or 2m30s. Returns none if it's negative, or isn't a whole
// number of milliseconds.
pub fn parse(text: Str) -> Millis? {
  length = try time.parse_duration(text)
  if length < 0s or length.micros() % 1000 != 0 { return none }
  length.ms()
}

// Writes a length exactly, as `parse` reads it, and leaves out the units that are zero.
pub fn text(length: Millis) -> Text {
  if length < 0 { return "-{text(-length)}" }
  if length < 1000 { return "{length}ms" }

  hours = length / 3_600_000
  minutes = length / 60_000 % 60
  rest = length % 60_000
  var written = ""
  if hours > 0 { written.add("{hours}h") }
  if minutes > 0 { written.add("{minutes}m") }
  if rest > 0 { written.add(time.format_duration(Duration.from_ms(rest))) }
  written
}
