// What each step of a batch has done, which the next one relies on.
part of answers

// Once the lines have been read, no step changes their landings or their terms.
spec fn Batch.asks_same(self, earlier: Batch) -> Bool {
  @count == earlier.count and @landings == earlier.landings and @terms == earlier.terms
}

spec fn Batch.asks_for(self, start: LandingId, finish: LandingId, terms: Terms) -> Bool {
  any i in 0..@count { @landings[i] == [start, finish] and @terms[i] == terms }
}

spec fn are_located(
  river: River,
  landings: [[LandingId; 2]],
  positions: [[Position; 2]],
  end: Int,
) -> Bool {
  end <= min(landings.size, positions.size) and every i in 0..end {
    every side in 0..2 {
      landings[i][side] < river.chart.size()
        and positions[i][side] == river.chart.position(landings[i][side])
        and positions[i][side] < river.chart.size()
    }
  }
}

spec fn Batch.is_located(self, river: River) -> Bool {
  are_located(river, @landings, @positions, @count)
}

spec fn Batch.is_searched(self, river: River) -> Bool {
  every i in 0..@count {
    river.is_finished(@searches[i], @positions[i][0], @positions[i][1])
  }
}

spec fn Batch.is_summarized(self, river: River) -> Bool {
  every i in 0..@count {
    river.is_summary(@positions[i][0], @positions[i][1], @summaries[i])
  }
}

spec fn Batch.is_planned(self, river: River) -> Bool {
  every i in 0..@count {
    keeps_rules(river, @landings[i], @terms[i], @plans[i], @chosen)
  }
}

// Only a trip with no pace and no first limit is listed. Any other is planned as it's printed.
spec fn keeps_rules(
  river: River,
  ends: [LandingId; 2],
  terms: Terms,
  plan: ListedPlan,
  chosen: [PackedStop],
) -> Bool {
  plan.first_chosen >= plan.end_chosen
    or plan.end_chosen <= chosen.size
      and terms is :unpaced(some(limits))
      and limits.first is none
      and is_plan(
        river.chart.stops(ends[0], ends[1]),
        limits,
        plan.is_possible,
        waypoints_of(chosen[plan.first_chosen..plan.end_chosen]),
      )
}

spec fn has_legs(river: River, ends: [Position; 2], plan: ListedPlan, legs: [Leg]) -> Bool {
  plan.first_leg <= plan.end_leg <= legs.size
    and river.are_legs(ends[0], ends[1], legs[plan.first_leg..plan.end_leg])
}

// Of the first `end` searches, just those that aren't done are waiting, and each only once.
spec fn are_waiting(searches: [Search], end: Int, waiting: [Index]) -> Bool {
  end <= searches.size
    and waiting.all_distinct(i => i)
    and (every i in waiting { i < end and not searches[i].is_done() })
    and every i in 0..end {
      searches[i].is_done() or any each in waiting { each == i }
    }
}
