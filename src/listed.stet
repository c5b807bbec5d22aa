// Picks the findings that belong to the chosen days, for both the reports and their summary.
import ./chain { Overlap }
import ./chosen { Chosen }
import ./findings { Findings }
import ./moves { Move }
import ./screening { Duplicate }
import ./trip_files { BadRow, Fleet }
import ./trips { Trip }

// A finding, after the number of its bike.
pub type OfBike<T> = (Text, T)

// The lists borrow their items, since a year has millions.
pub data Listed {
  moves: List<read OfBike<Move>>,
  overlaps: List<read OfBike<Overlap>>,
  false_starts: List<read OfBike<Trip>>,
  duplicates: List<read OfBike<Duplicate>>,
  bad_rows: List<read BadRow>,
}

fn pick<T>(items: [T], is_wanted: fn(T) -> Bool) -> List<read T> {
  var picked = List<read T>()
  for item in items {
    if is_wanted(item) { picked.push(item) }
  }

  picked
}

pub fn Listed.new(fleet: Fleet, found: Findings, chosen: Chosen) -> Listed {
  Listed {
    moves: pick(found.moves, ((_, move)) => chosen.touches(move.window)),
    overlaps: pick(found.overlaps, ((_, overlap)) => chosen.has_overlap(overlap)),
    false_starts: pick(found.false_starts, ((_, trip)) => chosen.has_trip(trip)),
    duplicates: pick(found.duplicates, ((_, duplicate)) => chosen.has_trip(duplicate.trip)),
    bad_rows: pick(fleet.bad_rows, row => chosen.has_bad_row(row)),
  }
}
