// These tests change the map while a command is reading it.
import random
import sim
import server/scenarios { main_host, run_command, write_file }
import ./main { refused, with_map }
import ./model { Shape }
import ./plain
import ./samples { Sample }

// Its two reaches are at its two ends, so the start of one version and the end of another would
// make a third map, with nothing wrong in it.
fn large_map(meters: Int, size: Size = large_map_bytes) -> Text {
  filler = "#{"-".repeat(98)}\n".repeat(size / 100 + 1)
  "A > B, {meters} m\n{filler}B > C, {meters} m\n"
}

type Change = same_size | longer | shorter | small | damaged | emptied

fn Change.map(self) -> Text {
  match self {
    :same_size => large_map(200)
    :longer => large_map(200, large_map_bytes + 70_000)
    :shorter => large_map(20)
    :small => large_map(200, 0)
    :damaged => large_map(200).replace("A > B", "A < B")
    :emptied => ""
  }
}

// `cp -p` and `rsync --inplace --times` keep the time, if both maps have the same.
pub fn rewrite(map: Str, keeps_time: Bool) {
  before = file_details.metadata("map", true) else panic("there's a map")
  write_file("map", map)
  if keeps_time {
    file_details.set_times("map", before.modified, before.accessed)
  }
}

// Calls `attempt` with the number of each of a command's file operations in turn. It has to return
// whether the command got that far.
pub fn at_each_file_operation(from: Int = 1, attempt: fn(Int) -> Bool) {
  for operation in from..1000 {
    if attempt(operation) { continue }
    expect operation > from
    return
  }

  panic("a command takes fewer file operations than that")
}

// Calls `change` just before a file operation of the commands that are running during `work`.
// Returns the work's result, and whether that operation came.
pub fn change_before<T>(
  operation: Int,
  work: concurrent fn() -> T,
  change: concurrent fn(),
) -> (T, Bool) {
  (result, changed) = sim.pause_at_file_operation(operation, 1m, work, _ => change())
  (result, changed is not none)
}

test "a map that changes while it's read is read again, and never mixed" with scenarios {
  first = large_map(100, each(large_map_bytes, 1000))
  change = each(Change.all)
  keeps_time = each(false, true)
  with_map("", () => {
    write_file("map", change.map())
    after = run_command("trip map A C")
    write_file("map", first)
    before = run_command("trip map A C")
    expect before.stdout.contains("  distance    0.2 km\n") and before != after

    at_each_file_operation(operation => {
      write_file("map", first)
      (result, was_reached) = change_before(
        operation,
        () => run_command("trip map A C"),
        () => rewrite(change.map(), keeps_time),
      )

      expect result == if was_reached { after } else { before }
      was_reached
    })
  })
}

// A write through a memory mapping changes neither the file's size nor its times.
fn write_mapped(map: [u8]) {
  main_host().edit_disk(disk => { disk.files["map"] = copy map })
}

test "a map that's rewritten through a memory mapping is never mixed" with scenarios {
  with_map("", () => {
    at_each_file_operation(operation => {
      write_mapped(large_map(100))
      (result, was_reached) = change_before(
        operation,
        () => run_command("trip map A C"),
        () => write_mapped(large_map(200)),
      )

      expect result.stdout.lines()[1] is "  distance    0.2 km" | "  distance    0.4 km"
      was_reached
    })
  })
}

test "a map that's added to while it's read is read again" with scenarios {
  start = large_map(100, each(large_map_bytes, 1000))
  with_map("", () => {
    at_each_file_operation(operation => {
      write_file("map", start)
      (result, was_reached) = change_before(
        operation,
        () => run_command("trip map A C --day 100m"),
        () => write_file("map", "{start}B, camp\n"),
      )

      if was_reached {
        expect result.stdout.ends_with("  day 2       0.1 km to C\n") and result.exit_code == 0
      }

      was_reached
    })
  })
}

// Saves the first of these just before a file operation, and each of the others soon after. Returns
// false if that operation never comes.
fn save_in_turn(maps: [List<u8>], operation: Int) -> Bool {
  (_, was_reached) =
    change_before(operation, () => tasks.sleep(50ms), () => write_file("map", maps[0]))
  if not was_reached { return false }

  for map in maps[1..] {
    write_file("map", map)
    _ = tasks.sleep(50ms)
  }

  true
}

type Pieces = Int where 2 <= it <= 12

test "a map whose writer is at work while it's read is only used once it's whole" (
  shape: Shape,
  seed: Int,
  pieces: Pieces,
  is_large: Bool,
) with scenarios {
  set_time_limit(120s)
  var sample = Sample.new(shape, 12, :usual, seed)

  // A last line with no line break would arrive by itself, and `trips` would look at the map again
  // for it. That file operation comes after the reading, and after the other lines' answers.
  trips = concat([sample.trips(10), "\n"])
  lines = sample.map
  expected = plain.parse(lines).trips(trips)
  filler = if is_large { "#{"-".repeat(large_map_bytes)}\n" } else { "" }
  stages = List.filled_by(pieces, k => concat([filler, lines[..lines.size * (k + 1) / pieces]]))
  with_map("", () => {
    // The first two operations open the map and measure it. Its reading begins after those.
    at_each_file_operation(from: 3, operation => {
      write_file("map", stages[0])
      (was_reached, result) = tasks.all(
        () => save_in_turn(stages[1..], operation),
        () => run_command("trips map", input: trips),
      )

      if was_reached {
        expect result.stdout == expected.stdout and result.stderr == expected.stderr
        expect result.exit_code == expected.exit_code
      }

      was_reached
    })
  })
}

// Writes the first stage just before a file operation, and another before every `stride` more. If
// the command waits or ends, it goes on to the last. Returns false if that operation never comes.
fn write_mapped_in_turn(stages: [Text], operation: Int, stride: Int) -> Bool {
  for index, stage in stages {
    written = tasks.Notify.new()
    (_, was_reached) = change_before(
      if index == 0 { operation } else { stride },
      () => written.wait(50ms),
      () => {
        write_mapped(stage)
        written.wake_all()
      },
    )

    if not was_reached {
      write_mapped(stages[stages.size - 1])
      return index > 0
    }
  }

  true
}

// Begins the writing before each of the command's file operations in turn.
fn expect_one_version(first: Str, second: Str, stages: [Text], stride: Int) {
  with_map("", () => {
    whole = [first, second].map(map => {
      write_mapped(map)
      run_command("trip map L0 L{piece_count}")
    })

    expect whole[0] != whole[1]
    at_each_file_operation(operation => {
      write_mapped(first)
      (was_reached, result) = tasks.all(
        () => write_mapped_in_turn(stages, operation, stride),
        () => run_command("trip map L0 L{piece_count}"),
      )

      expect whole.has(result)
      was_reached
    })
  })
}

const piece_count = 8

// Two versions of a map, which differ in each piece. If the second lists its reaches in the other
// order, a mixture is a bad map. Otherwise it's a good one with the wrong answers.
fn pieces_of_versions(is_large: Bool, is_reordered: Bool) -> (List<Text>, List<Text>) {
  filler = "#{"-".repeat(if is_large { large_map_bytes / piece_count } else { 0 })}\n"
  first = List.filled_by(piece_count, n => "L{n} > L{n + 1}, 1 km\n{filler}")
  second = List.filled_by(piece_count, n => "L{n} > L{n + 1}, 2 km\n{filler}")
  (first, if is_reordered { second.reversed() } else { second })
}

test "an answer or a refusal is from one version, if a mapped writer never stalls" (
  is_large: Bool,
  is_reordered: Bool,
  seed: Int,
) with scenarios {
  set_time_limit(120s)
  (first, second) = pieces_of_versions(is_large, is_reordered)
  var order = List.filled_by(piece_count, n => n), rng = random.new(seed), pieces = copy first
  rng.shuffle(edit order)
  var stages = List<Text>()
  for n in order {
    pieces[n] = second[n]
    stages.push(pieces.join(""))
  }

  expect_one_version(first.join(""), second.join(""), stages, 1)
}

test "a mapped map that's saved and put back during one reading isn't mixed" with scenarios {
  set_time_limit(120s)
  (first, second) = pieces_of_versions(true, each(false, true))
  stages = [second.join(""), first.join("")]
  expect_one_version(stages[1], stages[0], stages, each(1, 3, 9))
}

test "a map that never stops changing is refused" with scenarios {
  maps = List.filled_by(100, n => "A > B, {n + 1} m\n".into_bytes())
  with_map(maps[99], () => {
    (_, result) = tasks.all(() => save_in_turn(maps, 3), () => run_command("trip map A B"))
    expect result == refused("map: the map keeps changing, so try again once it's saved")
  })
}
