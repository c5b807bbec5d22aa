// Short ways to write trips in tests. Times are minutes after the start of 1970.
import ./trips { Source, Station, Trip, Window }

pub const park = Station(0)
pub const harbor = Station(1)
pub const museum = Station(2)

pub fn minute(minutes: Int) -> Moment { Moment.from_seconds(minutes * 60) }

pub fn between(earliest: Int, latest: Int) -> Window {
  Window { earliest: minute(earliest), latest: minute(latest) }
}

pub fn ride(from: Station?, start: Int, to: Station?, end: Int) -> Trip {
  source = Source { file: 0, line: 0 }
  Trip { from, to, start: between(start, start), end: between(end, end), source }
}

// Generated trips use few stations and few times, so that they often tie, touch and overlap.
pub table Place | station: Station? {
  at_park       | park
  at_harbor     | harbor
  at_museum     | museum
  nowhere       | none
}

pub type Start = Int where 0 <= it <= 30
pub type Length = Int where 0 <= it <= 5
pub type Blur = Int where 0 <= it <= 5

// One trip in three has a start or an end that's only known to within two minutes.
pub data Drawn { from: Place, to: Place, start: Start, length: Length, blur: Blur }

pub fn drawn_trips(drawn: [Drawn]) -> List<Trip> {
  List.filled_by(drawn.size, line => {
    Drawn { from, to, start, length, blur } = drawn[line]
    end = start + length
    Trip {
      from: from.station,
      to: to.station,
      start: between(if blur == 4 { start - 2 } else { start }, start),
      end: between(end, if blur == 5 { end + 2 } else { end }),
      source: Source { file: 0, line },
    }
  })
}
