// Which tanks and pipes were connected at one time.
import graph { UnionFind }
import ./diagram { Diagram }
import ./timeline { State }

// Tanks and pipes that are joined by valves that aren't closed, and the vents that they're open to.
// Both are indexes of places, in the diagram's order.
pub data Group { members: List<Size> = [], vents: List<Size> = [] }

// Gas doesn't come back from a vent, so sharing one doesn't join two groups.
pub fn groups(diagram: Diagram, states: [State]) -> List<Group> {
  var joined = UnionFind.new(), vented = List<(Size, Size)>()
  for valve in diagram.valves {
    if states[valve.number] == :closed { continue }
    match (diagram.is_vent(valve.one_end), diagram.is_vent(valve.other_end)) {
      (false, false) => _ = joined.union(valve.one_end, valve.other_end)
      (true, false) => vented.push((valve.one_end, valve.other_end))
      (false, true) => vented.push((valve.other_end, valve.one_end))
      (true, true) => {}
    }
  }

  var by_root = Map<Size, Group>()
  for place in 0..diagram.places.size {
    if diagram.is_vent(place) { continue }
    by_root.get_or_insert(joined.find(place), Group {}).members.push(place)
  }

  for (vent, place) in vented.sorted() {
    edit group = by_root.get(joined.find(place)) else panic("every tank and pipe has a group")
    group.vents.push_unique(vent)
  }

  by_root.values()
}
