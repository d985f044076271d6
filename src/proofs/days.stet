// A step from the rules for a plan to what printing it requires.
part of days

pub proof fn stretches_fit(plan: Plan, stops: [Waypoint], limits: Limits<Length>) {
  require plan.keeps_rules(stops, limits)
  claim match plan {
    :days(planned) => every i, day in planned {
      0 < day.to.meters - day.from.meters <= most_meters(limits, i == 0)
    }
    :too_far(named) => every gap in named { is_too_long(limits, gap.from.meters, gap.to.meters) }
  }

  if plan is :too_far(named) {
    plans.lengths_fit(stops, limits, false, both_ends(named))
    ends_alternate(named)
  }
}

proof fn ends_alternate(gaps: [Stretch]) {
  spec ends = both_ends(gaps)
  claim ends.size == 2 * gaps.size
  claim every i, gap in gaps {
    ends[2 * i] == gap.from.waypoint() and ends[2 * i + 1] == gap.to.waypoint()
  }

  if gaps.size > 0 { ends_alternate(gaps[..gaps.size - 1]) }
}
