// Why a range of the packed campsites on each path gives all of a climb's.
part of river

spec fn campsites_through(chart: Chart, position: Int, with_own: Bool) -> Int {
  chart.through(:campsites, if with_own { position } else { position - 1 })
}

spec fn are_ranges(legs: [Leg], is_rootward: Bool) -> Bool {
  every leg in legs { leg.first <= leg.end and leg.is_rootward == is_rootward }
}

spec fn climbed_along(campsites: Campsites, legs: [Leg]) -> [Waypoint] {
  last = legs.last() else return []
  climbed_along(campsites, legs[..legs.size - 1]) + campsites.climbed(last)
}

spec fn is_leg_of(climb: Climb, leg: Leg) -> Bool {
  leg.is_rootward == climb.is_rootward and leg.base == climb.base
}

// The part of a climb that's on one path, from `at` as far as `low`, is one leg.
proof fn leg_follows_path(river: River, climb: Climb, at: Int, with_own: Bool, low: Int, leg: Leg) {
  spec (chart, campsites) = (river.chart, river.campsites)

  require 0 <= climb.ancestor <= low <= at < chart.size(), chart.head(chart.path_at(at)) <= low
  require is_leg_of(climb, leg), leg.end == campsites_through(chart, at, with_own)

  spec is_low_taken = low != climb.ancestor or climb.with_ancestor

  require leg.first == min(campsites_through(chart, low, not is_low_taken), leg.end)

  claim leg.first <= leg.end
  claim chart.climb(climb, at, with_own) == campsites.climbed(leg) + chart.climb(climb, low, false)

  decreases at

  chart.is_on_its_path(at)
  unfold are_campsites(chart, campsites)
  prove if chart.is_campsite(at) { has_campsite(chart, campsites, at) }
  unfold chart.climb(climb, at, with_own)
  unfold chart.climb(climb, at, false)
  if low < at {
    chart.is_on_path(chart.path_at(at), at)
    chart.is_on_path(chart.path_at(at), at - 1)
    if low < at - 1 { chart.through_grows(:campsites, low, at - 1) }
    spec shorter = Leg { ..leg, end: chart.through(:campsites, at - 1) }
    leg_follows_path(river, climb, at - 1, true, low, shorter)
    prove campsites.climbed(leg)
      == if shorter.end < leg.end {
        [campsites.waypoint(shorter.end, leg.is_rootward, leg.base)] + campsites.climbed(shorter)
      } else {
        campsites.climbed(shorter)
      }
  }
}

proof fn leg_leaves_path(river: River, climb: Climb, at: Int, with_own: Bool, leg: Leg) {
  spec (chart, ancestor) = (river.chart, climb.ancestor)
  spec path = chart.path_at(at)

  require 0 <= ancestor, 0 <= at < chart.size(), chart.meeting(at, ancestor) == ancestor
  require path != chart.path_at(ancestor), is_leg_of(climb, leg)
  require leg.first == chart.through(:campsites, chart.head(path) - 1)
  require leg.end == campsites_through(chart, at, with_own)

  claim path > 0 and chart.meeting(chart.junction(path), ancestor) == ancestor
  claim leg.first <= leg.end
  claim chart.climb(climb, at, with_own)
    == river.campsites.climbed(leg) + chart.climb(climb, chart.junction(path), true)

  chart.is_on_its_path(at)
  chart.is_on_path(path, chart.head(path))
  charts.leaves_path(chart, [], at, ancestor)

  leg_follows_path(river, climb, at, with_own, chart.head(path), leg)
}

proof fn leg_ends_climb(river: River, climb: Climb, at: Int, with_own: Bool, leg: Leg) {
  spec (chart, ancestor) = (river.chart, climb.ancestor)

  require 0 <= ancestor <= at < chart.size(), chart.path_at(at) == chart.path_at(ancestor)
  require is_leg_of(climb, leg), leg.end == campsites_through(chart, at, with_own)
  require leg.first == min(campsites_through(chart, ancestor, not climb.with_ancestor), leg.end)

  claim leg.first <= leg.end
  claim chart.climb(climb, at, with_own) == river.campsites.climbed(leg)

  chart.is_on_its_path(ancestor)
  leg_follows_path(river, climb, at, with_own, ancestor, leg)
}

// The second half of a trip is its finish's climb, run backward.
proof fn legs_join(campsites: Campsites, up: [Leg], down: [Leg]) {
  require are_ranges(up, true), are_ranges(down, false)
  claim campsites.along(up + down.reversed())
    == climbed_along(campsites, up) + climbed_along(campsites, down).reversed()

  along_joins(campsites, up, down.reversed())
  along_outward(campsites, down)
}

proof fn along_joins(campsites: Campsites, first: [Leg], second: [Leg]) {
  claim campsites.along(first + second) == campsites.along(first) + campsites.along(second)

  if second.size > 0 { along_joins(campsites, first, second[..second.size - 1]) }
}

proof fn along_outward(campsites: Campsites, legs: [Leg]) {
  require every leg in legs { not leg.is_rootward }
  claim campsites.along(legs.reversed()) == climbed_along(campsites, legs).reversed()

  if legs.last() is some(last) {
    spec earlier = legs[..legs.size - 1]
    along_outward(campsites, earlier)
    along_joins(campsites, [last], earlier.reversed())
  }
}
