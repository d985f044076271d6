import ./model { Shape }
import ./river { River }
import ./survey

type SmallLimit = u32 where 1 <= it <= 60

fn name(river: River, stop: Stop) -> Text { river.names.list.text(stop.landing).utf8_lossy() }

// Tries every way to end the days. Returns none if no way keeps to the limits.
fn fewest_days(distances: [Int], first: Int, limit: Int) -> Int? {
  var fewest: List<Int?> = [0]
  for to in 1..distances.size {
    starts = List
      .filled_by(to, from => from)
      .filter(
        from => distances[to] - distances[from] <= limit and (from > 0 or distances[to] <= first)
      )
    fewest.push(starts.filter_map(from => fewest[from]).min().map(count => count + 1))
  }

  fewest[distances.size - 1]
}

test "a plan has the fewest days within the limits, or else names every gap" (
  shape: Shape,
  size: u8,
  seed: Int,
  limit: SmallLimit,
  own_first: SmallLimit?,
) {
  first = own_first else limit
  system = model.generate(shape, Int(size) + 1, seed)
  river = River.new(survey.parse(system.map()))
  finish = system.reaches.size
  for start in [0, 1, finish / 2, finish - 1, finish] {
    walked = system.stops(start, finish)
    distances = walked.map(((_, meters)) => meters)
    (from, to) = (try river.names.find("L{start}"), try river.names.find("L{finish}"))
    stops = river.stops(from, to, river.search(river.position(from), river.position(to)).meeting())
    match plan(stops, Limits<Length> {
      day: limit,
      first: own_first.map(meters => Length(meters)),
    }) {
      :days(days) => {
        expect days.size == fewest_days(distances, first, limit)

        var here = 0
        for day in days {
          end = try walked.find_where(((landing, _)) => "L{landing}" == name(river, day.to))
          expect name(river, day.from) == "L{walked[here].0}"
          expect 0 < day.meters() <= limit and (here > 0 or day.meters() <= first)
          expect day.meters() == distances[end] - distances[here]
          here = end
        }

        expect walked[here].0 == finish
      }
      :too_far(gaps) => {
        expect fewest_days(distances, first, limit) is none

        var expected = List<(Text, Text, Int)>()
        for i in 1..walked.size {
          meters = distances[i] - distances[i - 1]
          if meters > limit or (i == 1 and meters > first) {
            expected.push(("L{walked[i - 1].0}", "L{walked[i].0}", meters))
          }
        }

        expect expected
          == gaps.map(gap => ("{name(river, gap.from)}", "{name(river, gap.to)}", gap.meters()))
      }
    }
  }
}
