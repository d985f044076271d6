// A river system, packed into arrays in the order of its heavy paths. A trip is a few ranges of
// those, so it's summarized without walking its reaches.
part packing, proofs/packing, proofs/legs

import parallel
import ./bit_vector { BitVectors, Bits, Vector }
import ./block_max { BlockMax, largest }
import ./chart as charts { Chart, Climb, Measure, Waypoint, takes_reach }
import ./depths { Depths }
import ./even_plans { are_timed }
import ./heavy_paths { HeavyPath, HeavyPaths, Node, Position }
import ./memory
import ./names { Names }
import ./obstacle { Grade, Graded, Obstacles }
import ./paces { Pace, Ticks }
import ./running_sum { RunningSum }
import ./soundness
import ./stops { Campsites, Leg, Stops, TimedStop }
import ./survey { LandingId, Survey }

// What each of a river's bit vectors stands for. A backward reach flows away from the root.
const head_bits = 0
const rapid_bits = 1
const portage_bits = 2
const campsite_bits = 3
const backward_bits = 4

pub type River {
  pub readonly chart: ProofOnly<Chart>,
  pub readonly names: Names,  // Each name's value is its landing's position.
  pub readonly obstacles: Graded,
  pub readonly listed_grades: ProofOnly<List<Grade>>,  // These are in the map's order.

  // These have an item for each position.
  bit_vectors: BitVectors,
  depths: Depths,

  // These have an item for each thing of their kind, which the bit vectors' ranks find.
  paths: List<PathEntry>,
  pub readonly campsites: Campsites,
  carried_meters: RunningSum,
  backward_carried: RunningSum,  // This has a 0 for each portage whose reach isn't backward.
  backward_meters: RunningSum,
  grades: BlockMax,

  // For each path, this has a 0, and then the highest grade from its head to each of its obstacles.
  hardest_so_far: List<Grade>,
}
  // The arrays hold just what the map says. proofs/packing.stet spells that out.
  claim @chart.is_sound()
  claim are_positions(@chart, @names)
  claim are_bit_vectors(@chart, @bit_vectors)
  claim are_depths(@chart, @depths)
  claim are_sums(@chart, :portages, :carried, @carried_meters)
  claim are_sums(@chart, :portages, :backward_carried, @backward_carried)
  claim are_sums(@chart, :backward_reaches, :backward_meters, @backward_meters)
  claim @obstacles.is_for(@chart.obstacles, @listed_grades)
    and @obstacles.has_labels(@chart.obstacles)
  claim are_grades(@chart, @listed_grades, @grades.numbers)
  claim are_maximums(@chart, @listed_grades, @hardest_so_far)
  claim are_campsites(@chart, @campsites)
  claim every number, entry in @paths { is_entry(@chart, @listed_grades, number, entry) }

// Counts and sums that take in a position: either all that come before it, or those on its way to
// the root.
data Totals {
  reaches: u32,
  rapids: u32,
  portages: u32,
  campsites: u32,
  carried: Int,
  backward: Int,
}

inline fn Totals.minus(self, other: Totals) -> Totals {
  Totals {
    reaches: @reaches - other.reaches,
    rapids: @rapids - other.rapids,
    portages: @portages - other.portages,
    campsites: @campsites - other.campsites,
    carried: @carried - other.carried,
    backward: @backward - other.backward,
  }
}

// A position, with the number of its path and the hardest obstacle from there to that path's head.
data Place { position: Position, path: u32, hardest: Grade }

// All that a trip needs of a heavy path, in one line of the cache.
data PathEntry {
  junction: Place,
  first_campsite: u32,
  junction_campsite_end: u32,
  skipped: Totals,                // These are before its head, but not on its way to the root.
  skipped_backward_carried: Int,  // This isn't among the totals, since only a time needs it.
}

// The search for where the ways from two positions to the root join (their lowest common ancestor).
pub type Search { ends: [Place; 2], hardest: Grade = 0 }

pub fn Search.empty() -> Search {
  Search { ends: [Place { position: 0, path: 0, hardest: 0 }; 2] }
}

// Distances are in meters. `campsites` leaves out the trip's own two ends.
pub data Summary {
  distance: Int = 0,
  downstream: Int = 0,
  upstream: Int = 0,
  reaches: Int = 0,
  rapids: Int = 0,
  portages: Int = 0,
  carried: Int = 0,
  campsites: Int = 0,
  hardest: Grade = 0,
}

pub inline fn River.position(self, landing: LandingId) -> Position {
  claim landing < @chart.size() and result == @chart.position(landing) and result < @chart.size()

  @names.list.items[landing].value()
}

inline fn River.rank(self, vector: Vector, position: Position) -> Size {
  claim if position < @chart.size() { result == @chart.through(measure_of(vector), position) }

  rank(@chart, @bit_vectors, vector, position)
}

inline fn River.is_campsite(self, position: Position) -> Bool {
  claim if position < @chart.size() { result == @chart.is_campsite(position) }

  @bit_vectors.get(campsite_bits, position)
}

inline fn River.depth(self, position: Position) -> Int {
  claim if position < @chart.size() { result == @chart.to_root(:meters, position) }

  @depths.get(position)
}

inline fn River.path_at(self, position: Position) -> u32 {
  claim if position < @chart.size() { result == @chart.path_at(position) }

  u32(@rank(head_bits, position) - 1)
}

inline fn River.obstacle_end(self, position: Position) -> Size {
  claim if position < @chart.size() { result == @chart.obstacles_through(position) }

  @rank(rapid_bits, position) + @rank(portage_bits, position)
}

inline fn River.place(self, position: Position) -> Place {
  claim if position < @chart.size() {
    result.position == position and is_place(@chart, @listed_grades, result)
  }

  path = @path_at(position)
  Place { position, path, hardest: @hardest_so_far[@obstacle_end(position) + path] }
}

inline fn River.running_totals(self, position: Position) -> Totals {
  claim if position < @chart.size() { result.are(measure => @chart.through(measure, position)) }

  proof @chart.reaches_are_positions(position)
  proof unfold are_sums(@chart, :portages, :carried, @carried_meters)
  proof unfold are_sums(@chart, :backward_reaches, :backward_meters, @backward_meters)
  portages = @rank(portage_bits, position)
  Totals {
    reaches: position,
    rapids: u32(@rank(rapid_bits, position)),
    portages: u32(portages),
    campsites: u32(@rank(campsite_bits, position)),
    carried: @carried_meters.before(portages),
    backward: @backward_meters.before(@rank(backward_bits, position)),
  }
}

inline fn River.totals_to_root(self, position: Position) -> Totals {
  claim if position < @chart.size() { result.are(measure => @chart.to_root(measure, position)) }

  proof if position < @chart.size() {
    prove every measure: Measure {
      @chart.to_root(measure, position)
        == @chart.through(measure, position) - @chart.skipped(measure, @chart.path_at(position))
    } by {
      @chart.skips_to_root(measure, position)
    }
  }

  @running_totals(position).minus(@paths[@path_at(position)].skipped)
}

inline fn River.running_backward_carried(self, position: Position) -> Int {
  claim if position < @chart.size() { result == @chart.through(:backward_carried, position) }

  @backward_carried.before(@rank(portage_bits, position))
}

inline fn River.backward_carried_to_root(self, position: Position) -> Int {
  claim if position < @chart.size() { result == @chart.to_root(:backward_carried, position) }

  proof if position < @chart.size() { @chart.skips_to_root(:backward_carried, position) }
  @running_backward_carried(position) - @paths[@path_at(position)].skipped_backward_carried
}

// The walk between a search's ends has the trip's meeting, and the rest of its obstacles.
pub spec fn River.is_search(self, search: Search, start: Int, finish: Int) -> Bool {
  opaque
  (first, second) = (search.ends[0], search.ends[1])
  is_place(@chart, @listed_grades, first)
    and is_place(@chart, @listed_grades, second)
    and 0 <= min(start, finish)
    and max(start, finish) < @chart.size()
    and @chart.meeting(start, finish) == @chart.meeting(first.position, second.position)
    and @chart.highest(@listed_grades, start, finish)
      == max(Int(search.hardest), @chart.highest(@listed_grades, first.position, second.position))
}

// Whatever trip the earlier search is for, the later one is for that too.
pub spec fn River.carries_on(self, earlier: Search, later: Search) -> Bool {
  every start: Position {
    every finish: Position {
      if @is_search(earlier, start, finish) { @is_search(later, start, finish) }
    }
  }
}

pub spec fn River.is_finished(self, search: Search, start: Int, finish: Int) -> Bool {
  @is_search(search, start, finish) and search.is_done()
}

// The search doesn't depend on the trip's direction.
pub inline fn River.begin_search(self, a: Position, b: Position) -> Search {
  claim if max(a, b) < @chart.size() { @is_search(result, a, b) }

  proof charts.meeting_is_mutual(@chart, @listed_grades, a, b)
  Search { ends: [@place(min(a, b)), @place(max(a, b))] }
}

pub inline fn Search.is_done(self) -> Bool { @ends[0].path == @ends[1].path }

// The ways can't join on the later of their two paths, so this skips the rest of that one.
pub inline fn River.advance(self, edit search: Search) {
  claim (old search).is_done() or @carries_on(old search, search)

  proof if is_place(@chart, @listed_grades, search.ends[0])
      and is_place(@chart, @listed_grades, search.ends[1]) {
    spec (first, second) = (search.ends[0], search.ends[1])
    if first.path > second.path {
      charts.leaves_path(@chart, @listed_grades, first.position, second.position)
    }

    if second.path > first.path {
      charts.leaves_path(@chart, @listed_grades, second.position, first.position)
      charts.meeting_is_mutual(@chart, @listed_grades, first.position, second.position)
      charts.meeting_is_mutual(@chart, @listed_grades, first.position, @chart.junction(second.path))
    }
  }

  later = Int(search.ends[1].path > search.ends[0].path)
  search.hardest = max(search.hardest, search.ends[later].hardest)
  search.ends[later] = @paths[search.ends[later].path].junction
  @paths.prefetch(search.ends[later].path)
  @bit_vectors.prefetch(search.ends[later].position)
}

pub fn River.search(self, a: Position, b: Position) -> Search {
  claim if max(a, b) < @chart.size() { @is_finished(result, a, b) }

  @finish_search(@begin_search(a, b))
}

fn River.finish_search(self, take search: Search) -> Search {
  claim result.is_done() and @carries_on(old search, result)

  while not search.is_done() { @advance(edit search) }

  search
}

// A finished search has the true meeting. The only obstacles left are those between its two ends.
pub proof fn search_is_right(river: River, search: Search, start: Int, finish: Int) {
  require river.is_finished(search, start, finish)

  spec (chart, grades) = (river.chart, river.listed_grades)
  spec farther = search.farther()
  claim 0 <= min(start, finish) and max(max(start, finish), Int(farther)) < chart.size()
  claim search.meeting() == chart.meeting(start, finish)
  claim chart.highest(grades, start, finish)
    == max(Int(search.hardest), chart.highest_after(grades, search.meeting(), farther))

  chart.is_on_its_path(search.meeting())
  charts.follows_path(chart, grades, farther, search.meeting(), search.meeting())
  charts.meeting_is_mutual(chart, grades, farther, search.meeting())
}

// The search has to be done.
pub inline fn Search.meeting(self) -> Position { min(@ends[0].position, @ends[1].position) }

inline fn Search.farther(self) -> Position { max(@ends[0].position, @ends[1].position) }

// The totals are those of walking every reach, and the grade is the highest on that walk.
pub spec fn River.is_summary(self, start: Int, finish: Int, summary: Summary) -> Bool {
  opaque
  steps = @chart.walk(start, finish)
  summary.distance == @chart.total(:meters, steps)
    and summary.downstream == @chart.downstream(steps)
    and summary.upstream == @chart.upstream(steps)
    and summary.reaches == steps.size
    and summary.rapids == @chart.total(:rapids, steps)
    and summary.portages == @chart.total(:portages, steps)
    and summary.carried == @chart.total(:carried, steps)
    and summary.campsites == @chart.campsite_count(steps)
    and summary.hardest == @chart.highest(@listed_grades, start, finish)
}

// `search` is the finished one for these two positions.
pub inline fn River.summary(self, start: Position, finish: Position, search: Search) -> Summary {
  claim result.distance == result.downstream + result.upstream
  claim if @is_finished(search, start, finish) { @is_summary(start, finish, result) }

  proof if @is_finished(search, start, finish) {
    search_is_right(self, search, start, finish)
    charts.reaches_meet(@chart, start, finish)
    charts.totals_meet(@chart, :meters, start, finish)
    charts.totals_meet(@chart, :rapids, start, finish)
    charts.totals_meet(@chart, :portages, start, finish)
    charts.totals_meet(@chart, :carried, start, finish)
    charts.directions_meet(@chart, start, finish)
    charts.campsites_meet(@chart, start, finish)
    grades_between(@chart, @listed_grades, @grades.numbers, search.meeting(), search.farther())
  }

  // The second half of the trip is the finish's way to the meeting, run backward.
  meeting = search.meeting()
  shared = @totals_to_root(meeting)
  first = @totals_to_root(start).minus(shared)
  second = @totals_to_root(finish).minus(shared)
  first_meters = @depth(start) - @depth(meeting)
  second_meters = @depth(finish) - @depth(meeting)

  // So far the campsites include the trip's ends, unless one is the meeting, and not the meeting.
  campsites = Int(first.campsites)
    + Int(second.campsites)
    + Int(@is_campsite(meeting))
    - Int(@is_campsite(start))
    - Int(@is_campsite(finish) & (start != finish))

  // The search stopped with its ends on one path, and the obstacles between those are still left.
  farther = search.farther()
  Summary {
    distance: first_meters + second_meters,
    downstream: first_meters - first.backward + second.backward,
    upstream: second_meters - second.backward + first.backward,
    reaches: Int(first.reaches) + second.reaches,
    rapids: Int(first.rapids) + second.rapids,
    portages: Int(first.portages) + second.portages,
    carried: first.carried + second.carried,
    campsites,
    hardest: max(search.hardest, @grades.between(@obstacle_end(meeting), @obstacle_end(farther))),
  }
}

// How many meters of a walk are covered in each way. The first two leave out what's carried.
data Effort { downstream: Int, upstream: Int, carried: Int }

inline fn River.effort_to_root(self, position: Position) -> Effort {
  claim if position < @chart.size() {
    result.downstream == @chart.covered_to_root(:downstream, position)
      and result.upstream == @chart.covered_to_root(:upstream, position)
      and result.carried == @chart.covered_to_root(:carrying, position)
  }

  totals = @totals_to_root(position)
  upstream = totals.backward - @backward_carried_to_root(position)
  Effort {
    downstream: @depth(position) - totals.carried - upstream,
    upstream,
    carried: totals.carried,
  }
}

// How long the trip between two positions takes.
pub fn River.time(self, start: Position, finish: Position, pace: Pace) -> Ticks {
  claim if max(start, finish) < @chart.size() { result == @chart.time(pace, start, finish) }

  search = @search(start, finish)
  proof if max(start, finish) < @chart.size() {
    search_is_right(self, search, start, finish)
    charts.ways_meet(@chart, start, finish)
  }

  // As in a summary, the second half of the trip is the finish's way to the meeting, run backward.
  (first, second) = (@effort_to_root(start), @effort_to_root(finish))
  shared = @effort_to_root(search.meeting())
  downstream = first.downstream - shared.downstream + (second.upstream - shared.upstream)
  upstream = first.upstream - shared.upstream + (second.downstream - shared.downstream)
  carried = first.carried - shared.carried + (second.carried - shared.carried)
  spec steps = @chart.walk(start, finish)
  prove if max(start, finish) < @chart.size() {
    downstream == @chart.covered(:downstream, steps)
      and upstream == @chart.covered(:upstream, steps)
      and carried == @chart.covered(:carrying, steps)
  }

  pace.time(:downstream, downstream)
    + pace.time(:upstream, upstream)
    + pace.time(:carrying, carried)
}

// These send for memory that a search or a summary will read. Each reads what the one before it
// sent for.
pub inline fn River.prefetch_bits(self, position: Position) { @bit_vectors.prefetch(position) }

pub inline fn River.prefetch_place(self, position: Position) {
  path = @path_at(position)
  @paths.prefetch(path)
  @hardest_so_far.prefetch(@obstacle_end(position) + path)
}

pub inline fn River.prefetch_totals(self, position: Position) {
  @depths.lows.prefetch(position)
  @carried_meters.prefetch(@bit_vectors.rank(portage_bits, position))
}

pub inline fn River.prefetch_summary(self, start: Position, finish: Position, search: Search) {
  @prefetch_totals(start)
  @prefetch_totals(finish)
  @prefetch_totals(search.meeting())
  @grades.prefetch(@obstacle_end(search.meeting()))
}

// The next three are promises about any true summary, which every printed one is proved to be.

// Going back the other way swaps upstream and downstream, and changes nothing else.
pub proof fn summaries_reverse(
  river: River,
  a: Position,
  b: Position,
  there: Summary,
  back: Summary,
) {
  require river.is_summary(a, b, there), river.is_summary(b, a, back)
  claim back == Summary { ..there, downstream: there.upstream, upstream: there.downstream }
  claim there.distance == there.downstream + there.upstream

  charts.walk_reverses(river.chart, river.listed_grades, a, b)
}

// The obstacle that a summary names is on the trip, and outranks every other that is. It only names
// none if there's none.
pub proof fn nothing_is_harder(river: River, start: Position, finish: Position, summary: Summary) {
  require river.is_summary(start, finish, summary)

  spec (chart, listed) = (river.chart, river.chart.obstacles)
  spec steps = chart.walk(start, finish)
  claim if summary.hardest == 0 {
    every item in listed.items { not takes_reach(steps, chart.reach_of(item)) }
  } else {
    any named in 0..listed.items.size {
      river.obstacles.items.get(summary.hardest) == listed.items[named]
        and takes_reach(steps, chart.reach_of(listed.items[named]))
        and every other, item in listed.items {
          other == named
            or listed.outranks(named, other)
            or not takes_reach(steps, chart.reach_of(item))
        }
    }
  }

  charts.highest_is_on_walk(chart, river.listed_grades, start, finish)
}

// A rapid of class III or more can swamp a canoe. So however obstacles are ranked, a trip that has
// one names a rapid that's on it, and is at least as bad.
pub proof fn worst_rapid_is_named(
  river: River,
  start: Position,
  finish: Position,
  summary: Summary,
) {
  require river.is_summary(start, finish, summary)

  spec (chart, listed) = (river.chart, river.chart.obstacles)
  spec steps = chart.walk(start, finish)
  claim every index, item in listed.items {
    if takes_reach(steps, chart.reach_of(item))
        and listed.at(index) is :rapid(class)
        and class >= 3 {
      summary.hardest > 0 and any named in 0..listed.items.size {
        river.obstacles.items.get(summary.hardest) == listed.items[named]
          and takes_reach(steps, chart.reach_of(listed.items[named]))
          and listed.at(named) is :rapid(worst)
          and worst >= class
      }
    }
  }

  nothing_is_harder(river, start, finish, summary)
}

pub fn River.stops(self, start: LandingId, finish: LandingId, meeting: Position) -> Stops {
  claim max(start, finish) < @chart.size()
  claim if meeting == @chart.meeting(@chart.position(start), @chart.position(finish)) {
    result.all() == @chart.stops(start, finish)
  }

  (from, to) = (@position(start), @position(finish))
  proof charts.totals_meet(@chart, :meters, from, to)
  meters = @depth(from) - @depth(meeting) + (@depth(to) - @depth(meeting))
  var legs = List<Leg>()
  @add_legs(edit legs, from, to, meeting)
  Stops.new(@campsites, start, finish, meters, legs)
}

// Evening out the days goes over a trip's stops many times, so this lists them.
pub fn River.timed_stops(self, start: LandingId, finish: LandingId, pace: Pace) -> List<TimedStop> {
  claim are_timed(@chart, start, finish, pace, result)

  from = @position(start)
  search = @search(from, @position(finish))
  proof search_is_right(self, search, from, @chart.position(finish))
  found = @stops(start, finish, search.meeting())
  List.filled_by(found.last() + 1, number => {
    stop = found.get(number)
    time = @time(from, @position(stop.landing), pace)
    TimedStop { landing: stop.landing, meters: stop.meters, time }
  })
}

// The legs pass just the campsites that the walk does, in order and at their true distances.
pub spec fn River.are_legs(self, start: Int, finish: Int, legs: [Leg]) -> Bool {
  opaque
  @campsites.along(legs) == @chart.campsites_between(start, finish)
    and every leg in legs { leg.first <= leg.end }
}

// Adds a trip's legs in order, and sends for their campsites. Some may have none.
pub inline fn River.add_legs(
  self,
  edit legs: List<Leg>,
  start: Position,
  finish: Position,
  meeting: Position,
) {
  spec is_trip = max(start, finish) < @chart.size() and meeting == @chart.meeting(start, finish)
  claim legs.starts_with(old legs)
  claim if is_trip { @are_legs(start, finish, legs[(old legs).size..]) }

  proof charts.climbs_meet(@chart, start, finish)
  spec first = legs.size
  start_depth = @depth(start)
  @climb(edit legs, start, meeting, meeting != finish, true, start_depth)
  middle = legs.size
  @climb(edit legs, finish, meeting, false, false, start_depth - @depth(meeting) - @depth(meeting))
  spec (up, down) = (legs[first..middle], legs[middle..])
  legs[middle..].reverse()
  proof if is_trip { legs_join(@campsites, up, down) }
}

// Adds a leg for each path on the way from `from` to an ancestor, with the campsites after `from`.
inline fn River.climb(
  self,
  edit legs: List<Leg>,
  from: Position,
  ancestor: Position,
  with_ancestor: Bool,
  is_rootward: Bool,
  base: Int,
) {
  spec first = (old legs).size
  spec climb = Climb { ancestor, with_ancestor, is_rootward, base }
  spec is_climb = from < @chart.size() and @chart.meeting(from, ancestor) == ancestor
  claim legs.starts_with(old legs)
  claim if is_climb {
    are_ranges(legs[first..], is_rootward)
      and climbed_along(@campsites, legs[first..]) == @chart.climb(climb, from, false)
  }

  last_path = @path_at(ancestor)
  var path = @path_at(from), end = @campsite_end(from, false)
  spec var at: Int = from
  spec var with_own = false
  while path != last_path {
    invariant if is_climb {
      0 <= at < @chart.size()
        and @chart.meeting(at, ancestor) == ancestor
        and path == @chart.path_at(at)
        and end == campsites_through(@chart, at, with_own)
        and are_ranges(legs[first..], is_rootward)
    }

    invariant if is_climb {
      climbed_along(@campsites, legs[first..]) + @chart.climb(climb, at, with_own)
        == @chart.climb(climb, from, false)
    }

    entry = @paths[path]
    leg = Leg { first: entry.first_campsite, end, is_rootward, base }
    proof unfold is_entry(@chart, @listed_grades, path, entry)
    proof if is_climb { leg_leaves_path(self, climb, at, with_own, leg) }
    @campsites.prefetch(leg)
    legs.push(leg)
    (path, end) = (entry.junction.path, entry.junction_campsite_end)
    spec at = entry.junction.position
    spec with_own = true
  }

  leg = Leg { first: min(@campsite_end(ancestor, not with_ancestor), end), end, is_rootward, base }
  proof if is_climb { leg_ends_climb(self, climb, at, with_own, leg) }
  @campsites.prefetch(leg)
  legs.push(leg)
}

// Counts the campsites before a position, and its own too if `with_own` is true.
inline fn River.campsite_end(self, position: Position, with_own: Bool) -> u32 {
  claim if position < @chart.size() { result == campsites_through(@chart, position, with_own) }

  is_left_out = @is_campsite(position) & (not with_own)
  u32(@rank(campsite_bits, position) - Int(is_left_out))
}
