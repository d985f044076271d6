// Answers lines a batch at a time. A trip reads memory in some twenty scattered places, most of
// them found from the one before. So each step is taken for all of the batch's trips before the
// next, and sends for what the next will read. The waits then overlap.
//
// Where a test would go either way at random, a step makes a list of the trips that pass it, by
// storing every index and only counting some. That takes no branch.
part of answers

const batch_size = 64

// Within a step, memory is sent for this many trips before it's read.
const lead = 6

type Index = u8 where it < batch_size
type Count = Int where 0 <= it <= batch_size

// A `usual` line has two short names that are on the map, and maybe a length, with no odd spacing,
// first limit or pace of its own. One that's `skipped` is blank or bad, and goes through the steps
// as a trip from landing 0 to itself.
type LineKind = usual | unusual | skipped

// A trip's range of the batch's `legs`, and then of `chosen`, which is empty if it isn't listed.
data ListedPlan {
  first_leg: Size = 0,
  end_leg: Size = 0,
  first_chosen: Size = 0,
  end_chosen: Size = 0,
  is_possible: Bool = true,
}

// Item i of each array is about line i, and in a pair the start comes before the finish.
type Batch {
  default_pace: Pace?,
  count: Count = 0,
  kinds: [LineKind; batch_size] = [:usual; batch_size],
  names: [[Name; 2]; batch_size] = [[Name.empty(); 2]; batch_size],
  hashes: [[u32; 2]; batch_size] = [[0; 2]; batch_size],
  landings: [[LandingId; 2]; batch_size] = [[0; 2]; batch_size],
  positions: [[Position; 2]; batch_size] = [[0; 2]; batch_size],
  terms: [Terms; batch_size] = [:unpaced(none); batch_size],
  searches: [Search; batch_size] = [Search.empty(); batch_size],
  summaries: [Summary; batch_size] = [Summary {}; batch_size],
  plans: [ListedPlan; batch_size] = [ListedPlan {}; batch_size],
  legs: List<Leg> = [],
  stops: List<PackedStop> = [],
  chosen: List<PackedStop> = [],
}

// `lines` has where each line begins in the block, and then where the last one ends.
fn Batch.answer(edit self, edit answers: Answers, river: River, block: Block, lines: [Int]) {
  @count = lines.size - 1
  @read_lines(river, block, lines)
  @find_landings(river, block, lines)
  @search(river)
  @summarize(river)
  @plan(river)
  @print(edit answers, river, block, lines)
}

simd fn Batch.read_lines(edit self, river: River, block: Block, lines: [Int]) {
  require lines.size == @count + 1

  no_limit = Terms.without_limits(@default_pace)
  var with_limit = [(Index(0), 0, 0); batch_size], limit_count = 0
  for i in 0..@count {
    window = block.bytes[lines[i]..lines[i] + blocks.padding]
    line_size = lines[i + 1] - 1 - lines[i]
    commas = bytes_where(window, byte => byte == ',')
    comma = commas.trailing_zeros()
    @kinds[i] = :unusual

    // The line's last byte is read from the window, so the line has to fit in that. Every usual one
    // does, with room to spare.
    if not comma < line_size <= blocks.padding or comma > names.max_short_size { continue }

    end = line_size - Int(window[line_size - 1] == '\r')
    to_start = comma + 1 + Int(window[comma + 1] == ' ')
    to_end = min(masks.clear_first_set_bit(commas).trailing_zeros(), end)
    to_size = ShortSize.of(to_end - to_start) else continue
    @kinds[i] = :usual
    @terms[i] = no_limit
    @names[i][0] = Name.short(window, comma)
    @names[i][1] = Name.short(window[to_start..], to_size)
    for side in 0..2 {
      @hashes[i][side] = @names[i][side].hash()
      river.names.prefetch_bucket(@hashes[i][side])
    }

    with_limit[limit_count] = (u8(i), lines[i] + to_end + 1, lines[i] + end)
    limit_count += Int(to_end < end)
  }

  // A limit is read from the block and not the window. The padding covers what's read past its end.
  for (i, after_comma, end) in with_limit[..limit_count] {
    start = after_comma + Int(block.bytes[after_comma] == ' ')
    if distance.parse_usual(block.bytes[start..], end - start) is some(limit) {
      @terms[i].limit_to(limit)
    } else {
      @kinds[i] = :unusual
    }
  }
}

// A name that's found needs no other check: it's UTF-8, with no byte-order mark or spaces around
// it.
simd fn Batch.find_landings(edit self, river: River, block: Block, lines: [Int]) {
  claim @is_located(river)

  for i in 0..@count {
    for side in 0..2 {
      @landings[i][side] = river.names.guess(@hashes[i][side]) else 0
      river.names.prefetch(@landings[i][side])
    }
  }

  for i in 0..@count {
    invariant are_located(river, @landings, @positions, i)

    is_found = river.names.list.items[@landings[i][0]].matches(@names[i][0])
      and river.names.list.items[@landings[i][1]].matches(@names[i][1])
    if not is_found or @kinds[i] is :unusual {
      @read_unusual(i, river, block.bytes[lines[i]..lines[i + 1] - 1])
    }

    for side in 0..2 {
      @positions[i][side] = river.position(@landings[i][side])
      river.prefetch_bits(@positions[i][side])
    }
  }
}

fn Batch.read_unusual(edit self, i: Int, river: River, line: [u8]) {
  claim every other in 0..batch_size { other == i or @landings[other] == old @landings[other] }

  // What's wrong with a bad line is worked out again when it's reported.
  parsed = question.parse(river.names, line, @default_pace) catch _ { none }
  asked = parsed else Question { start: 0, finish: 0, terms: :unpaced(none) }
  @kinds[i] = if parsed is none { :skipped } else { :unusual }
  @landings[i] = [asked.start, asked.finish]
  @terms[i] = asked.terms
}

// Each round takes every search that isn't done one path further.
simd fn Batch.search(edit self, river: River) {
  proved require @is_located(river)
  claim @is_searched(river), @asks_same(old self)

  var waiting = [Index(0); batch_size], count = 0
  for i in -lead..@count {
    invariant every j in 0..i {
      river.is_search(@searches[j], @positions[j][0], @positions[j][1])
    }

    invariant 0 <= count <= max(i, 0) and are_waiting(@searches, i, waiting[..count])

    if i + lead < @count {
      for side in 0..2 { river.prefetch_place(@positions[i + lead][side]) }
    }

    if i < 0 { continue }
    @searches[i] = river.begin_search(@positions[i][0], @positions[i][1])
    waiting[count] = u8(i)
    count += Int(not @searches[i].is_done())
  }

  while count > 0 {
    invariant every j in 0..@count {
      river.is_search(@searches[j], @positions[j][0], @positions[j][1])
    }

    // So once none is waiting, all are done.
    invariant 0 <= count <= @count and are_waiting(@searches, @count, waiting[..count])

    var still = 0
    for k in 0..count {
      invariant 0 <= still <= k
        and are_waiting(@searches, @count, waiting[..still] + waiting[k..count])

      i = waiting[k]
      river.advance(edit @searches[i])
      waiting[still] = i
      still += Int(not @searches[i].is_done())
    }

    count = still
  }
}

simd fn Batch.summarize(edit self, river: River) {
  proved require @is_searched(river)
  claim @is_summarized(river), @asks_same(old self)

  for i in -lead..@count {
    invariant every j in 0..i {
      river.is_summary(@positions[j][0], @positions[j][1], @summaries[j])
    }

    if i + lead < @count {
      [start, finish] = @positions[i + lead]
      river.prefetch_summary(start, finish, @searches[i + lead])
    }

    if i < 0 { continue }
    @summaries[i] = river.summary(@positions[i][0], @positions[i][1], @searches[i])
    river.obstacles.items.prefetch(@summaries[i].hardest)
  }
}

simd fn Batch.plan(edit self, river: River) {
  proved require @is_located(river), @is_searched(river), @is_summarized(river)
  claim @is_planned(river), @asks_same(old self)

  var listed = [Index(0); batch_size], count = 0
  for i in 0..@count {
    invariant 0 <= count <= i and every k in 0..count {
      listed[k] < i and 0 < @summaries[listed[k]].distance <= u32.max_value()
    }

    @plans[i] = ListedPlan {}
    listed[count] = u8(i)
    can_list = stop_list.can_list(@summaries[i].distance, @summaries[i].campsites)
    count += Int(is_by_length(@terms[i]) & can_list)
  }

  var legs = @legs.take(), listed_stops = @stops.take(), chosen = @chosen.take()
  legs.clear()
  chosen.clear()
  for k in -lead..count {
    // Plans are only added to `chosen`, and the next `lead` trips already have their legs.
    invariant every j in 0..@count {
      keeps_rules(river, @landings[j], @terms[j], @plans[j], chosen)
    }

    invariant every j in max(k, 0)..min(k + lead, count) {
      has_legs(river, @positions[listed[j]], @plans[listed[j]], legs)
    }

    if k + lead < count {
      i = listed[k + lead]
      proof rivers.search_is_right(river, @searches[i], @positions[i][0], @positions[i][1])
      @plans[i].first_leg = legs.size
      river.add_legs(edit legs, @positions[i][0], @positions[i][1], @searches[i].meeting())
      @plans[i].end_leg = legs.size
    }

    if k < 0 { continue }
    i = listed[k]

    // A list can't be planned with a first limit. Testing for that above would take a branch that
    // goes either way at random.
    :unpaced(some(limits)) = @terms[i] else panic("a listed trip is planned by length")
    if limits.first is not none { continue }

    edit plan = @plans[i]
    [start, finish] = @landings[i]
    proof chart.stops_are_in_order(river.chart, start, finish)
    last = list_stops(
      edit listed_stops,
      river,
      start,
      finish,
      @summaries[i].distance,
      legs[plan.first_leg..plan.end_leg],
    )
    plan.first_chosen = chosen.size
    plan.is_possible = stop_list.plan(listed_stops, last, limits.day, edit chosen)
    plan.end_chosen = chosen.size
  }

  (@legs, @stops, @chosen) = (legs, listed_stops, chosen)
}

// Whether a trip has days to plan, and no pace. One nested pattern would take a branch.
inline fn is_by_length(terms: Terms) -> Bool {
  match terms {
    :unpaced(limits) => limits is not none
    :paced(_) => false
  }
}

// Replaces `listed` with a trip's stops and their padding, and returns the finish's number.
inline fn list_stops(
  edit listed: List<PackedStop>,
  river: River,
  start: LandingId,
  finish: LandingId,
  meters: Int,
  legs: [Leg],
) -> Size {
  spec from = river.chart.position(start)
  spec to = river.chart.position(finish)
  proved require max(start, finish) < river.chart.size(), 0 < meters <= u32.max_value()
  proved require meters == river.chart.distance(from, to), river.are_legs(from, to, legs)
  claim result < listed.size
    and waypoints_of(listed[..result + 1]) == river.chart.stops(start, finish)

  proof chart.stops_are_in_order(river.chart, start, finish)
  proof unfold river.are_legs(from, to, legs)
  spec campsites = river.campsites
  listed.clear()
  listed.push(stops.pack(0, start))
  for done, leg in legs {
    invariant waypoints_of(listed)
      == [Waypoint { landing: start, meters: 0 }] + campsites.along(legs[..done])

    proof stops.leg_is_along(campsites, legs, done)
    stop_list.add_leg(edit listed, river.campsites, leg)
  }

  last = listed.size
  listed.push(stops.pack(u32(meters), finish))
  stop_list.add_padding(edit listed)
  last
}

simd fn Batch.print(self, edit answers: Answers, river: River, block: Block, lines: [Int]) {
  proved require @is_located(river), @is_searched(river), @is_summarized(river), @is_planned(river)
  claim before report.add_summary(_, _, from, to, _, _) {
    any i in 0..@count { @landings[i] == [from, to] }
  }

  claim before report.add_listed_plan(_, _, from, to, _, _, most) {
    @asks_for(from, to, :unpaced(Limits<Length> { day: most }))
  }

  claim before Answers.add_plan(_, _, from, to, _, most) { @asks_for(from, to, :unpaced(most)) }
  claim before Answers.add_paced(_, _, from, to, _, pacing) { @asks_for(from, to, :paced(pacing)) }

  var prefetched = 0
  for i in -lead..@count {
    if i + lead < @count {
      hardest = river.obstacles.items[@summaries[i + lead].hardest]
      river.names.prefetch(hardest.upper)
      river.names.prefetch(hardest.lower)
    }

    // The stops' names are sent for at a steady rate, which is more than most trips print.
    for stop in @chosen[prefetched..].first_items(4) { river.names.prefetch(landing_of(stop)) }
    prefetched = min(prefetched + 4, @chosen.size)

    if i < 0 { continue }
    if answers.sheet.size >= enough_text { return }

    if @kinds[i] is :skipped {
      answers.add_any_mistake(river, block.bytes[lines[i]..lines[i + 1] - 1], @default_pace)
    } else {
      [start, finish] = @landings[i]
      answers.add_trip(
        river,
        start,
        finish,
        @terms[i],
        @searches[i],
        @summaries[i],
        @plans[i],
        @chosen,
      )
      report.end_line(edit answers.sheet)
    }

    answers.line_count += 1
  }
}

// Notes what's wrong with a skipped line, unless it's just blank.
fn Answers.add_any_mistake(edit self, river: River, line: [u8], pace: Pace?) {
  _ = question.parse(river.names, line, pace) catch e {
    @bad_lines.push(BadLine { line_index: @line_count, at: @sheet.size, message: e.message })
  }
}
