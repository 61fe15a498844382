// The owner's file of delivery notes, which has a line such as "2027-01-02 03:00,12000.5" for each.
import time
import ./units { max_volume, parse_decimal }

// Hundredths of a litre. It's never 0, so notes only add up to 0 if there are none.
pub type NotedVolume = Int where 1 <= it <= max_volume

// The time is in seconds since 1970, like the gauge's, but may be one that its file can't hold.
pub data Note { time: Int, volume: NotedVolume }

pub data BadLine { number: Int }

// This works on bytes, since a spreadsheet may not write its comments as UTF-8.
pub fn parse(contents: [u8]) -> List<Note> {
  text = contents.strip_prefix("\u{feff}") else contents
  var notes = List<Note>(), number = 0
  for line in with_lf_endings(text).split('\n') {
    number += 1
    if line.trim().is_empty() or line.starts_with("#") { continue }
    note = parse_note(line) else fail BadLine { number }
    notes.push(note)
  }

  notes
}

// A line may end in LF, CRLF or CR alone.
fn with_lf_endings(text: [u8]) -> List<u8> { text.replace("\r\n", "\n").replace("\r", "\n") }

fn parse_note(line: [u8]) -> Note? {
  (when, some(amount)) = line.cut(',') else return none
  Note {
    time: try parse_time(when.trim_chars(" ")),
    volume: try NotedVolume.of(try parse_decimal(amount.trim_chars(" "), places: 2)),
  }
}

fn parse_time(field: [u8]) -> Int? {
  (date, some(clock)) = field.cut(' ') else return none
  if clock.size != "03:00".size { return none }
  (try time.Date.parse(date)).at(try time.TimeOfDay.parse(clock)).seconds()
}
