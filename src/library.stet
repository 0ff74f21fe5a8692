// The songs that the station owns, which it lists in a CSV file.
import csv
import unicode
import ./row { Row }
import ./seconds { Length }

// Rows and songs with the same key are the same song, however they got into the order.
pub fn title_key(title: Str) -> Text {
  // Case is folded first, since that can make a mark: ŉ becomes ʼn.
  var key = ""
  for char in unicode.name_key(title).chars {
    if is_okina(char) {
      key.push_char('ʻ')
    } else if not char.is_space() {
      key.push_char(char)
    } else if not key.ends_with(" ") {
      key.push(' ')
    }
  }

  key
}

// The ʻokina itself, and the apostrophes and quotes that are typed for it.
fn is_okina(char: Char) -> Bool {
  char is '\u{2bb}' | '\u{27}' | '\u{60}' | '\u{2bc}' | '\u{2018}' | '\u{2019}'
}

pub type Song {
  pub readonly title: Text,
  pub readonly key: Text,
  pub readonly length: Length,
  // How much of its end may be lost.
  pub readonly fade: Length,
} where fade < length
  // So once a song is in the order, its row counts as a play of it.
  claim @key == title_key(@title)

pub fn Song.new(title: Str, length: Length, fade: Length) -> Song {
  require fade < length

  Song { title, key: title_key(title), length, fade }
}

pub fn Song.to_row(self) -> Row {
  claim result.role == :item(:optional) and title_key(result.title) == @key
  claim result.longest() == @length and result.shortest() == @length - @fade

  Row { title: @title, role: :item(:optional), length: @length, overlap: @fade }
}

// Maps a title's key to the key of the artist on the first line with that title. A blank artist
// matches nothing, so it's left out. This isn't a field of Song, since songs are copied at every
// key.
pub type Artists = Map<Text, Text>

pub data Library { songs: List<Song>, artists: Artists }

pub table Problem | message: LogLine {
  no_columns      | "the first line has to name the columns title, length and fade"
  no_title        | "the song has no title"
  bad_length      | "write the length as 3:25 or 205"
  bad_fade        | "write the fade as 0:10 or 10, or leave it blank"
  long_fade       | "the song has to be longer than its fade"
}

pub data BadLine { line: Int, problem: Problem }

BadLine is Shown {
  fn text(self) -> LogLine { "line {@line}: {@problem.message}" }
}

const columns: List<Text> = ["title", "length", "fade"]

// The column `artist` is optional, and any others are ignored.
pub fn parse(text: Str) -> Library {
  var reader = csv.named_reader(text, ','), songs = List<Song>(), artists = Map<Text, Text>()
  reader.rename_columns(name => name.trim().lower_ascii())
  if not reader.names.is_empty() and not columns.all(name => reader.names.has(name)) {
    fail BadLine { line: reader.line, problem: :no_columns }
  }

  while reader.next() {
    song = read_song(reader) catch problem { fail BadLine { line: reader.line, problem } }
    if not artists.has(song.key) { artists[song.key] = title_key(reader.get("artist") else "") }
    songs.push(song)
  }

  artists.retain((_, artist) => not artist.is_empty())
  Library { songs, artists }
}

fn read_song(reader: csv.Reader) -> Song {
  (some(title), some(typed_length), some(typed_fade)) = (
    reader.get("title"),
    reader.get("length"),
    reader.get("fade"),
  ) else panic("the header has these columns")
  if unicode.trim(title).is_empty() { fail Problem.no_title }
  length = seconds.parse_length(typed_length) else fail Problem.bad_length
  fade = seconds.parse_overlap(typed_fade) else fail Problem.bad_fade
  if fade >= length { fail Problem.long_fade }
  Song(unicode.trim(title), length, fade)
}
