import ./days
import ./model { Shape }
import ./river { River }

type SmallLimit = u32 where 1 <= it <= 200

test "a listed trip has the stops and the plan that searching gives" (
  shape: Shape,
  size: u8,
  seed: Int,
  limit: SmallLimit,
) {
  river = River.new(survey.parse(model.generate(shape, Int(size) + 1, seed).map()))
  count = u32(river.names.size())
  for start in 0..count by 5 {
    finish = (start * 7 + 3) % count
    if start == finish { continue }
    (from, to) = (river.position(start), river.position(finish))
    meeting = river.search(from, to).meeting()
    stops = river.stops(start, finish, meeting)

    // An earlier trip's stop comes first.
    var list = StopList.new(), ends: List<u32> = [0]
    list.add(0, 99)
    list.add(start, 0)
    river.each_leg(from, to, meeting, leg => list.add_leg(river.campsites, leg))
    list.add(finish, u32(stops.get(stops.last()).meters))
    list.finish()
    expect list.landings.size == stops.last() + 2
    for number in 0..=stops.last() {
      expect list.landings[number + 1] == stops.get(number).landing
      expect list.meters[number + 1] == stops.get(number).meters
    }

    is_possible = plan(list.meters, 1, stops.last() + 1, limit, edit ends)
    searched = days.plan(stops, limit)
    :days(stretches) | :too_far(stretches) = searched
    expect is_possible == (searched is :days(_))
    expect ends[1..].map(end => Int(end) - 1) == stretches.map(stretch => stretch.to.number)
  }
}
