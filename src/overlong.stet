// Notices a reading that's so long that its device's clock may have been reset.
import ./readings { Reading }

pub const max_likely_days = 31

// A file gets one warning, which has the line of its first such reading.
pub type FirstOverlong { pub readonly line: Int? }

pub fn FirstOverlong.new() -> FirstOverlong { FirstOverlong { line: none } }

pub fn FirstOverlong.note(edit self, line: Int, reading: Reading) {
  if @line is none and reading.span.end - reading.span.start > max_likely_days * 24h {
    @line = line
  }
}
