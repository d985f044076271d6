// Answers lines a batch at a time. A trip reads memory in some twenty scattered places, most of
// them found from the one before. So each step is taken for all of the batch's trips before the
// next, and sends for what the next will read. The waits then overlap.
//
// Where a test would go either way at random, a step makes a list of the trips that pass it, by
// storing every index and only counting some. That takes no branch.
part of answers

import hint

const batch_size = 64

type Index = u8 where it < batch_size
type Count = Int where 0 <= it <= batch_size

// A `usual` line has two short names that are on the map, and maybe a length, with no odd spacing.
// One that's `skipped` is blank or bad, and goes through the steps as a trip from landing 0 to
// itself.
type LineKind = usual | unusual | skipped

// A trip's range of the batch's `stops`, and then of its `ends`, which is empty if it isn't listed.
data ListedPlan {
  first_stop: Size = 0,
  last_stop: Size = 0,
  first_end: Size = 0,
  end_count: Size = 0,
  is_possible: Bool = true,
}

// Item i of each array is about line i, and in a pair the start comes before the finish.
type Batch {
  count: Count = 0,
  kinds: [LineKind; batch_size] = [:usual; batch_size],
  names: [[Name; 2]; batch_size] = [[Name.empty(); 2]; batch_size],
  hashes: [[u32; 2]; batch_size] = [[0; 2]; batch_size],
  landings: [[LandingId; 2]; batch_size] = [[0; 2]; batch_size],
  positions: [[Position; 2]; batch_size] = [[0; 2]; batch_size],
  limits: [u32; batch_size] = [0; batch_size],  // This is 0 if the trip has none.
  searches: [Search; batch_size] = [Search.empty(); batch_size],
  summaries: [Summary; batch_size] = [Summary {}; batch_size],
  plans: [ListedPlan; batch_size] = [ListedPlan {}; batch_size],
  stops: StopList = StopList.new(),
  ends: List<u32> = [],
}

// `lines` has where each line begins in the block, and then where the last one ends.
fn Batch.answer(edit self, edit answers: Answers, river: River, block: Block, lines: [Int]) {
  @count = lines.size - 1
  @read_lines(block, lines)
  @find_landings(river, block, lines)
  @search(river)
  @summarize(river)
  @plan(river)
  @print(edit answers, river, block, lines)
}

simd fn Batch.read_lines(edit self, block: Block, lines: [Int]) {
  require lines.size == @count + 1

  var with_limit = [(Index(0), 0, 0); batch_size], limit_count = 0
  for i in 0..@count {
    window = block.bytes[lines[i]..lines[i] + blocks.padding]
    line_size = lines[i + 1] - 1 - lines[i]
    commas = bytes_where(window, byte => byte == ',')
    comma = commas.trailing_zeros()
    @kinds[i] = :unusual
    @limits[i] = 0
    if not comma < line_size < 100 or comma > names.max_short_size { continue }

    end = line_size - Int(window[line_size - 1] == '\r')
    to_start = comma + 1 + Int(window[comma + 1] == ' ')
    to_end = min(masks.clear_first_set_bit(commas).trailing_zeros(), end)
    to_size = ShortSize.of(to_end - to_start) else continue
    @kinds[i] = :usual
    @names[i][0] = Name.short(window, comma)
    @names[i][1] = Name.short(window[to_start..], to_size)
    with_limit[limit_count] = (u8(i), lines[i] + to_end + 1, lines[i] + end)
    limit_count += Int(to_end < end)
  }

  for (i, after_comma, end) in with_limit[..limit_count] {
    start = after_comma + Int(block.bytes[after_comma] == ' ')
    if distance.parse_usual(block.bytes[start..], end - start) is some(limit) {
      @limits[i] = limit
    } else {
      @kinds[i] = :unusual
    }
  }
}

// A name that's found needs no other check: it's UTF-8, and has no spaces around it.
simd fn Batch.find_landings(edit self, river: River, block: Block, lines: [Int]) {
  for i in 0..@count {
    for end in 0..2 {
      @hashes[i][end] = @names[i][end].hash()
      river.names.prefetch_bucket(@hashes[i][end])
    }
  }

  for i in 0..@count {
    for end in 0..2 {
      @landings[i][end] = river.names.guess(@hashes[i][end]) else 0
      river.names.prefetch(@landings[i][end])
    }
  }

  for i in 0..@count {
    is_found = river.names.list.items[@landings[i][0]].matches(@names[i][0])
      and river.names.list.items[@landings[i][1]].matches(@names[i][1])
    if not is_found or @kinds[i] is :unusual {
      hint.cold_path()
      @read_unusual(i, river, block.bytes[lines[i]..lines[i + 1] - 1])
    }

    for end in 0..2 {
      @positions[i][end] = river.position(@landings[i][end])
      river.prefetch_position(@positions[i][end])
    }
  }
}

fn Batch.read_unusual(edit self, i: Int, river: River, line: [u8]) {
  @landings[i] = [0, 0]
  @limits[i] = 0
  @kinds[i] = :skipped

  // What's wrong with a bad line is worked out again when it's reported.
  asked = (question.parse(river.names, line) catch _ { none }) else return
  @kinds[i] = :unusual
  @landings[i] = [asked.start, asked.finish]
  @limits[i] = asked.limit else 0
}

// Each round takes every search that isn't done one path further.
simd fn Batch.search(edit self, river: River) {
  var waiting = [Index(0); batch_size], count = 0
  for i in 0..@count {
    @searches[i] = river.begin_search(@positions[i][0], @positions[i][1])
    river.prefetch_paths(@searches[i])
    waiting[count] = u8(i)
    count += Int(not @searches[i].is_done())
  }

  while count > 0 {
    var still = 0
    for k in 0..count {
      i = waiting[k]
      river.advance(edit @searches[i])
      waiting[still] = i
      still += Int(not @searches[i].is_done())
    }

    count = still
  }

  for i in 0..@count { river.prefetch_position(@searches[i].meeting()) }
  for i in 0..@count { river.prefetch_obstacles(@searches[i]) }
}

simd fn Batch.summarize(edit self, river: River) {
  for i in 0..@count {
    @summaries[i] = river.summary(@positions[i][0], @positions[i][1], @searches[i])
    river.obstacles.items.prefetch(@summaries[i].hardest)
  }

  for i in 0..@count {
    hardest = river.obstacles.items[@summaries[i].hardest]
    river.names.prefetch(hardest.upper)
    river.names.prefetch(hardest.lower)
  }
}

simd fn Batch.plan(edit self, river: River) {
  var listed = [Index(0); batch_size], count = 0
  for i in 0..@count {
    @plans[i].end_count = 0
    listed[count] = u8(i)
    can_list = stop_list.can_list(@summaries[i].distance, @summaries[i].campsites)
    count += Int((@limits[i] > 0) & can_list)
  }

  @stops.clear()
  for i in listed[..count] {
    @plans[i].first_stop = @stops.meters.size
    @stops.add(@landings[i][0], 0)
    [start, finish] = @positions[i]
    river.each_leg(
      start,
      finish,
      @searches[i].meeting(),
      leg => @stops.add_leg(river.campsites, leg),
    )
    @plans[i].last_stop = @stops.meters.size
    @stops.add(@landings[i][1], u32(@summaries[i].distance))
  }

  @stops.finish()
  @ends.clear()
  for i in listed[..count] {
    edit plan = @plans[i]
    plan.first_end = @ends.size
    plan.is_possible =
      stop_list.plan(@stops.meters, plan.first_stop, plan.last_stop, @limits[i], edit @ends)
    plan.end_count = @ends.size - plan.first_end
    if not plan.is_possible {
      for end in @ends[plan.first_end..] { river.names.prefetch(@stops.landings[end - 1]) }
    }
  }

  for end in @ends { river.names.prefetch(@stops.landings[end]) }
}

simd fn Batch.print(self, edit answers: Answers, river: River, block: Block, lines: [Int]) {
  for i in 0..@count {
    if answers.sheet.size >= enough_text { return }

    if @kinds[i] is not :skipped {
      [start, finish] = @landings[i]
      report.add_summary(edit answers.sheet, river, start, finish, @summaries[i])
      plan = @plans[i]
      if plan.end_count > 0 {
        ends = @ends[plan.first_end..plan.first_end + plan.end_count]
        report.add_listed_plan(
          edit answers.sheet,
          river.names.list,
          @stops,
          ends,
          plan.is_possible,
          @limits[i],
        )
        answers.has_too_far |= not plan.is_possible
      } else if @limits[i] > 0 {
        answers.add_plan(river, start, finish, @searches[i].meeting(), @limits[i])
      }

      report.end_line(edit answers.sheet)
    } else {
      _ = question.parse(river.names, block.bytes[lines[i]..lines[i + 1] - 1]) catch e {
        at = answers.sheet.size
        answers.bad_lines.push(BadLine { line_index: answers.line_count, at, message: e.message })
      }
    }

    answers.line_count += 1
  }
}
