// What the presenter has typed into a dialog, and how that's read.
import unicode
import ./library { Song, title_key }
import ./row { Importance, Role, Row }
import ./seconds { ClockTime, Length, length_text }

// What a form is for. An index is that of a row in the order.
pub type Purpose =
  | sign_on
  | new_item(Size)
  | new_bulletin
  | change_item(Size)
  // The time is carried along, because it's not for the presenter to edit.
  | change_bulletin(Size, ClockTime)
  | actual(Size)

pub table Problem | message: Str {
  no_title        | "Give it a title."
  bad_time        | "Write the time as 06:30 or 06:30:15, before 48:00."
  bad_length      | "Write the length as 3:25 or 45, up to 24 hours."
  bad_overlap     | "Write the overlap as 0:10 or 10, or leave it blank."
  long_overlap    | "The overlap can't be longer than the item."
}

// Each purpose uses only some of the fields.
pub data Form {
  purpose: Purpose,
  title: Text = "",
  time: Text = "",
  length: Text = "",
  overlap: Text = "",
  importance: Importance = :normal,
  // Why it was last refused.
  problem: Text = "",
}

pub fn Form.to_change(index: Size, row: Row) -> Form {
  length = length_text(row.length)
  match row.role {
    :bulletin(time) => Form { purpose: :change_bulletin(index, time), title: row.title, length }
    :item(importance) => Form {
      purpose: :change_item(index),
      title: row.title,
      length,
      overlap: if row.overlap == 0 { "" } else { length_text(row.overlap) },
      importance,
    }
  }
}

// A new item with no length takes the length and fade of the song that its title names.
pub fn Form.complete_from(edit self, songs: [Song]) {
  if @purpose is not :new_item(_) or not @length.is_blank() { return }
  key = title_key(@title)
  song = songs.first_where(listed => listed.key == key) else return
  @title = song.title
  @length = length_text(song.length)
  if @overlap.is_blank() { @overlap = length_text(song.fade) }
}

pub fn Form.read_time(self) -> ClockTime { seconds.parse_time(@time) else fail Problem.bad_time }

pub fn Form.read_length(self) -> Length {
  seconds.parse_length(@length) else fail Problem.bad_length
}

pub fn Form.read_row(self, role: Role) -> Row {
  title = unicode.trim(@title)
  if title.is_empty() { fail Problem.no_title }
  length = @read_length()
  overlap = seconds.parse_overlap(@overlap) else fail Problem.bad_overlap
  if overlap > length { fail Problem.long_overlap }
  Row { title, role, length, overlap }
}
