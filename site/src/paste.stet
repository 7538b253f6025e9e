// When what's in the paste form may be used.
import ./text/reading { Problem, Reading }
import ./workspace { PasteMode }

// An agreement to leave out some lines or some files. It's for just those that were on show, so it
// doesn't cover one that goes wrong later.
pub type Agreement<T> { items: List<T> }

pub fn Agreement.new<T>() -> Agreement<T> { Agreement { items: [] } }

pub fn Agreement.covers<T: Equal>(self, unread: [T]) -> Bool {
  unread.is_empty() or unread == @items
}

pub fn Agreement.set<T: Copy + Owned>(edit self, unread: [T], is_agreed: Bool) {
  @items = if is_agreed { unread.list() } else { [] }
}

// `mode` is none until it's settled what to do with the records that are here already.
pub data Paste {
  reading: read Reading,
  is_bad_domain: Bool,
  mode: PasteMode?,
  unread_files: List<Text>,
  is_opening_file: Bool,
  to_drop_lines: Agreement<Problem>,
  to_drop_files: Agreement<Text>,
}

pub fn Paste.is_ready(self) -> Bool {
  not @reading.records.is_empty() and @is_settled() and @loses_nothing_unasked()
}

// Whether there's no question left about what the records mean, or where they go.
fn Paste.is_settled(self) -> Bool {
  not @is_bad_domain and @reading.doubt is none and @mode is not none
}

// A file that's still being opened would be left out too.
fn Paste.loses_nothing_unasked(self) -> Bool {
  @to_drop_lines.covers(@reading.problems)
    and @to_drop_files.covers(@unread_files)
    and not @is_opening_file
}
