// The songs that offers, plans and swaps choose from, and the plays that they're checked against.
import ./library { Artists, Song, title_key }
import ./order { Order }
import ./repeats { Limit, Play }
import ./timing { Slot }

// What songs are chosen from, apart from the day's own order.
pub data Music {
  songs: List<Song> = [],
  artists: Artists = Map(),
  limit: Limit = Limit {},
  // The plays of the other days that a song's rest could reach.
  other_days: List<Play> = [],
  // The plays of the other days that count toward a song's turn, however long the rest is.
  turn_days: List<Play> = [],
}

// The songs that may go in the gap before `slot`, in the library's order.
pub fn Music.allowed(self, today: [Play], slot: Slot, passed_over: Set<Text>) -> List<Song> {
  barred = repeats.barred(@limit, today, @other_days, slot.ready, slot.start)
  @songs.filter(song => not barred.has(song.key) and not passed_over.has(song.key))
}

// Every row counts as a play of its title, so a song that was typed in by hand isn't missed.
pub fn plays(order: Order) -> List<Play> {
  claim result.size == order.rows.size
  claim every i in 0..result.size {
    result[i].key == title_key(order.rows[i].title) and result[i].time == order.slots()[i].start
  }

  slots = order.slots()
  List.filled_by(slots.size, i => Play {
    key: title_key(order.rows[i].title),
    time: slots[i].start,
  })
}
