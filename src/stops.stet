// The places where a day of a trip can begin or end: its start, each campsite on the way, and its
// finish. They're numbered in that order, but never listed. A trip keeps only a slice of the
// river's campsites for each of its spans.
import ./heavy_paths { Position }

// `mark` is the running sum of the reaches' meters, through its own position. So along a heavy
// path, two marks differ by the distance between them.
pub data Campsite { position: Position, mark: Int }

// `meters` is how far it is from the trip's start.
pub data Stop { number: Size, position: Position, meters: Int }

// The campsites of one span. `start_mark` is the mark where the trip enters it, `meters` from the
// trip's start.
data Leg {
  first_stop: Size,
  campsites: [Campsite],
  is_rootward: Bool,
  start_mark: Int,
  meters: Int,
}

pub type Stops {
  start: Position,
  finish: Position,
  legs: List<Leg> = [],
  campsite_count: Size = 0,
  meters: Int = 0,
}

// Begins a trip, whose spans then have to be added in order.
pub fn Stops.new(start: Position, finish: Position) -> Stops { Stops { start, finish } }

// Adds a span, which the trip enters at one mark and leaves at another.
pub fn Stops.add(edit self, campsites: [Campsite], start_mark: Int, end_mark: Int) {
  from campsites

  if not campsites.is_empty() {
    first_stop = @campsite_count + 1
    is_rootward = end_mark < start_mark
    @legs.push(Leg { first_stop, campsites, is_rootward, start_mark, meters: @meters })
  }

  @campsite_count += campsites.size
  @meters += (end_mark - start_mark).abs()
}

// Returns the finish's number. A trip that goes nowhere has only one stop.
pub fn Stops.last(self) -> Size {
  if @start == @finish { 0 } else { @campsite_count + 1 }
}

pub fn Stops.get(self, number: Size) -> Stop {
  require number <= @last()

  if number == 0 { return Stop { number, position: @start, meters: 0 } }
  if number == @last() { return Stop { number, position: @finish, meters: @meters } }

  leg = @legs[@legs.partition_point(each => each.first_stop <= number) - 1]
  passed = number - leg.first_stop
  campsite = leg.campsites[if leg.is_rootward { leg.campsites.size - 1 - passed } else { passed }]
  Stop {
    number,
    position: campsite.position,
    meters: leg.meters + (campsite.mark - leg.start_mark).abs(),
  }
}
