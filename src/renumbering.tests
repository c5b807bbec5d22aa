import ./samples { minute }

fn table_of(rows: [(Str?, Str, Int?)]) -> Renumbering {
  Renumbering(List.filled_by(rows.size, line => {
    (from, to, at) = rows[line]
    Change { from: from.map(number => Text(number)), to, at: at.map(n => minute(n)), line }
  }))
}

// Returns what each of the one-letter numbers meant at that time.
fn Renumbering.meanings(self, numbers: Str, at: Int) -> Text {
  numbers.char_list().map(number => Text(@last_number("{number}", minute(at)))).join("")
}

test "changes are followed to the end, in whatever order they're listed" {
  table = table_of([("B", "C", none), ("A", "B", none), ("A", "B", none), ("D", "D", none)])
  expect table.meanings("ABCDE", 0) == "CCCDE"
}

test "files may switch to a new number early or late" {
  expect table_of([("A", "B", 10)]).meanings("AB", each(0, 10, 20)) == "BB"
}

test "two stations may swap numbers" {
  table = table_of([("A", "B", 10), ("B", "A", 10)])
  expect table.meanings("AB", 9) == "BA" and table.meanings("AB", 10) == "AB"
}

test "rows with one date happen at once" {
  table = table_of([("A", "B", 10), ("B", "C", 10)])
  expect table.meanings("AB", 9) == "BC" and table.meanings("BC", 10) == "BC"
}

test "a new station may take a retired number" {
  table = table_of([("A", "B", 10), (none, "A", 20)])
  expect table.meanings("AB", 19) == "BB" and table.meanings("AB", 20) == "AB"
}

test "two old numbers may share a new one" {
  expect table_of([("A", "C", none), ("B", "C", each(none, 10))]).meanings("ABCD", each(0, 20))
    == "CCCD"
}

test "a station is followed through hundreds of changes" {
  rows = List.filled_by(300, line => Change { from: "{line}", to: "{line + 1}", at: none, line })
  expect Renumbering(rows).last_number("0", minute(0)) == "300"
}

test "a table that could mean two things is refused" {
  expect table_of([("A", "B", none), ("A", "C", none)]) fails Contradiction { line: 1, .. }
  expect table_of([("A", "B", 10), ("A", "C", 20)]) fails Contradiction { line: 1, .. }
  expect table_of([("A", "B", none), ("B", "A", each(none, 10))]) fails Contradiction { .. }
  expect table_of([("A", "B", none), (none, "A", 10)]) fails Contradiction { line: 1, .. }
  expect table_of([("A", "B", 10), ("C", "A", 20), ("D", "A", none)]) fails Contradiction {
    line: 2,
    ..,
  }
}

type Number = a | b | c | d | e
type Site = Int where 0 <= it < 3

// A station takes a number. If another station has it, they swap.
data Step { site: Site, number: Number }

test "a station is the same through any history, and is never taken for another" (
  steps: List<Step>,
) {
  var numbers: List<Number> = [:a, :b, :c], rows = List<(Str?, Str, Int?)>()
  var history: List<List<Number>> = [numbers]
  for index, step in steps {
    if numbers.find(step.number) is some(other) {
      rows.push((step.number.name, numbers[step.site].name, index + 1))
      rows.push((numbers[step.site].name, step.number.name, index + 1))
      numbers.swap(other, step.site)
    } else {
      rows.push((numbers[step.site].name, step.number.name, index + 1))
      numbers[step.site] = step.number
    }

    history.push(numbers)
  }

  table = table_of(rows.reversed())
  for at, then in history {
    for site, number in then {
      expect table.last_number(number.name, minute(at)) == numbers[site].name
    }
  }
}

// A site's station gets an unused number, or it closes and another opens with one that the site has
// had.
type Event = renumber(Site) | replace(Site, pick: u8)

test "a table is refused just when it can't tell a new station from a closed one" (
  events: List<Event>,
) {
  set_time_limit(120s)
  var numbers: List<List<Text>> = [["a"], ["b"], ["c"]], stations: List<Int> = [-1, -2, -3]
  var rows = List<Change>(), freed = Set<Text>(), is_complete = true
  var sightings = List.filled_by(3, site => (stations[site], numbers[site][0], minute(-1)))
  for line, event in events {
    (:renumber(site) | :replace(site, _)) = event
    var from: Text? = none, to = "{line}"
    if event is :replace(_, pick) {
      to = numbers[site][Int(pick) % numbers[site].size]
      if not freed.swap_remove(to) { is_complete = false }
      stations[site] = line
    } else {
      from = numbers[site][0]
      freed.add(numbers[site][0])
    }

    numbers[site].insert(0, to)
    rows.push(Change { from, to, at: minute(line), line })
    sightings.push((stations[site], to, minute(line)))
  }

  table = Renumbering(rows) catch Contradiction(_) {
    expect not is_complete
    return
  }

  for a in sightings {
    for b in sightings {
      expect (table.last_number(a.1, a.2) == table.last_number(b.1, b.2)) == (a.0 == b.0)
    }
  }
}

type Date = Int where 0 <= it <= 3

test "any table that's accepted gives every number a meaning" (
  rows: List<(Number?, Number, Date?)>,
) {
  table = table_of(
    rows.map(((from, to, at)) => (from?.name, to.name, at.map(n => Int(n))))
  ) catch Contradiction(_) {
    return
  }

  for at in -1..5 { expect table.meanings("abcde", at).size == 5 }
}
