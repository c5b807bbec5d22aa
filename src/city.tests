// A small made-up city, which knows where every bike really is and writes an operator's files. It
// uses none of the program's code.
import zone

pub type Bike = Int where 0 <= it < 3
pub type Site = Int where 0 <= it < 3

// Each step takes 20 minutes.
pub type Step =
  | ride(Bike, Site)
  | van(Bike, Site)
  | false_start(Bike, counted: Site?)  // with a count while the bike is out
  | renumber(Site)
  | swap_numbers(Site, Site)
  | count(Site)

// A day has room for 72 steps, and the city adds three.
pub type Day = List<Step> where it.size <= 69

// Where and when a bike's last ride ended.
data Arrival { site: Site, minute: Int }

pub data RealMove { bike: Bike, from: Site, to: Site, earliest: Int, latest: Int }

pub data City {
  minute: Int = 0,
  sites: List<Site?> = [0, 0, 1],  // where each bike is, unless it's being ridden
  arrivals: List<Arrival?> = [none, none, none],
  numbers: List<Int> = [1, 2, 3],
  trips: List<Text> = [],
  changes: Text = "old,new,date\n",
  counts: Text = "station,time,bikes\n",
  short_counts: Int = 0,  // those that missed a bike on a false start
  moves: List<RealMove> = [],
  stock_by_minute: List<List<Int>> = [],
}

// The first step is at midnight.
pub fn clock(minute: Int) -> Text {
  zone.format("%F %T", Moment.from_seconds(1_714_521_600 + minute * 60))
}

fn City.stock(self, site: Int) -> Int { @sites.count(each => each == site) }

fn City.wait(edit self, minutes: Int) {
  for _ in 0..minutes {
    @stock_by_minute.push(List.filled_by(3, site => @stock(site)))
  }

  @minute += minutes
}

fn City.site_of(self, bike: Bike) -> Site { @sites[bike] else panic("rides end within a step") }

fn City.record(edit self, bike: Bike, start: Int, from: Site, to: Site) {
  @trips.push("{bike},{clock(start)},{clock(@minute)},{@numbers[from]},{@numbers[to]}")
}

fn City.ride(edit self, bike: Bike, to: Site) {
  from = @site_of(bike)
  start = @minute
  if @arrivals[bike] is some(last) and last.site != from {
    @moves.push(RealMove { bike, from: last.site, to: from, earliest: last.minute, latest: start })
  }

  @sites[bike] = none
  @wait(10)
  @sites[bike] = to
  @arrivals[bike] = Arrival { site: to, minute: @minute }
  @record(bike, start, from, to)
}

fn City.count(edit self, site: Site) {
  @counts.add("{@numbers[site]},{clock(@minute)},{@stock(site)}\n")
}

// The bike is out for a minute. A count misses it, but it stays part of the station's stock.
fn City.false_start(edit self, bike: Bike, counted: Site?) {
  here = @site_of(bike)
  @sites[bike] = none
  if counted is some(site) {
    @count(site)
    if site == here { @short_counts += 1 }
  }

  @sites[bike] = here
  @wait(1)
  @record(bike, @minute - 1, here, here)
}

fn City.renumber(edit self, site: Site, number: Int) {
  @changes.add("{@numbers[site]},{number},{clock(@minute)}\n")
  @numbers[site] = number
}

fn City.play(edit self, step: Step) {
  match step {
    :ride(bike, to) => @ride(bike, to)

    // No record could show a second move between two rides, or one before the first ride.
    :van(bike, to) => if @arrivals[bike] is some(last) and @sites[bike] == last.site {
      @sites[bike] = to
    }
    :false_start(bike, counted) => @false_start(bike, counted)
    :renumber(site) => @renumber(site, 100 + @minute)
    :swap_numbers(a, b) => {
      number = @numbers[a]
      @renumber(a, @numbers[b])
      @renumber(b, number)
    }
    :count(site) => @count(site)
  }

  @wait(20 - @minute % 20)
}

// Every bike is ridden at the end, so that each move leaves a trace and each station has a trip.
pub fn City.after(steps: [Step]) -> City {
  var city = City {}
  for step in steps { city.play(step) }
  for bike in 0..3 { city.play(:ride(bike, bike)) }
  city
}
