// Small generated stations, as the plain model sees them and as the program does.
import ../library { Library, title_key }
import ../models/music_model { Listing, Station }
import ../models/timing_model { Small }
import ../music { Music }
import ../repeats { Limit, Play }

pub data DrawnStation {
  // Each is a title's number, an artist's, the time that the song needs, and its fade.
  songs: List<(Small, Small, Small, Small)>,
  // Each is a title's number, and how long before midnight it was played.
  yesterday: List<(Small, Small)>,
  passed_over: Small?,
  has_rest: Bool,
  plays_per_day: Small,
} where songs.size <= 9 and yesterday.size <= 4

// How the drawn numbers are scaled. A `loose` station often has an offer, since its fades are long,
// and its titles often coincide. A `tight` one has more titles and short fades, so that a plan has
// to search for its close, and a gap may need a swap.
pub table Scale | title_step: Int | least_kept: Int | fade_divisor: Int | seconds_ago: Int {
  loose         | 0               | 1               | 1                 | 6
  tight         | 1               | 2               | 4                 | 12
}

// Most songs have the title of a row of the day, in another case.
pub fn DrawnStation.station(self, scale: Scale) -> Station {
  Station {
    library: List.filled_by(@songs.size, index => {
      (title, artist, kept, fade) = @songs[index]
      Listing {
        title: "ROW{title + index * scale.title_step}",
        artist: ["Mele", "MELE", "Sina", ""][artist % 4],
        length: scale.least_kept + kept + fade / scale.fade_divisor,
        fade: fade / scale.fade_divisor,
      }
    }),
    yesterday: @yesterday.map(((title, ago)) => ("row{title}", -ago * scale.seconds_ago)),
    passed_over: if @passed_over is some(title) { ["row{title}"] } else { [] },
    rest: if @has_rest { 60 } else { 0 },
    plays_per_day: 1 + @plays_per_day % 3,
  }
}

pub fn music_of(station: Station) -> Music {
  plays = station.yesterday.map(((title, time)) => Play { key: title_key(title), time })
  lines = station.library.map(line => "{line.title},{line.artist},{line.length},{line.fade}\n")
  Library { songs, artists } = library.parse("title,artist,length,fade\n" + lines.join(""))
  Music {
    songs,
    artists,
    limit: Limit { rest_minutes: u32(station.rest / 60), plays_per_day: station.plays_per_day },
    other_days: plays,
    turn_days: plays,
  }
}

pub fn passed_over_keys(station: Station) -> Set<Text> {
  Set.of(station.passed_over.map(title => title_key(title)))
}
