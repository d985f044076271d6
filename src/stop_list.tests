import ./days
import ./model { Shape }
import ./river { River }
import ./survey

type SmallLimit = u32 where 1 <= it <= 200

fn packed(stop: stops.Stop) -> PackedStop { pack(u32(stop.meters), stop.landing) }

test "a listed trip has the stops and the plan that searching gives" (
  shape: Shape,
  size: u8,
  seed: Int,
  limit: SmallLimit,
) {
  river = River.new(survey.parse(model.generate(shape, Int(size) + 1, seed).map()))
  count = u32(river.names.size())
  for start in 0..count by 5 {
    finish = (start * 7 + 3) % count
    if start == finish { continue }
    (from, to) = (river.position(start), river.position(finish))
    meeting = river.search(from, to).meeting()
    trip = river.stops(start, finish, meeting)

    var list: List<PackedStop> = [pack(0, start)], legs = List<Leg>()
    river.add_legs(edit legs, from, to, meeting)
    for leg in legs { add_leg(edit list, river.campsites, leg) }
    list.push(pack(u32(trip.get(trip.last()).meters), finish))
    expect list == List.filled_by(trip.last() + 1, number => packed(trip.get(number)))

    // An earlier trip's stop comes first.
    var chosen: List<PackedStop> = [99]
    add_padding(edit list)
    is_possible = plan(list, trip.last(), limit, edit chosen)
    expect (is_possible, chosen[1..].list())
      == match days.plan(trip, Limits<Length> { day: limit }) {
        :days(planned) => (true, planned.map(day => packed(day.to)))
        :too_far(gaps) => (false, gaps.flat_map(gap => [packed(gap.from), packed(gap.to)]))
      }
  }
}
