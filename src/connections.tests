const lab = """
  tank a
  pipe p
  tank b
  vent roof
  vent yard
  valve 0 ap a p
  valve 1 bp b p
  valve 2 a-yard a yard
  valve 3 roof-b roof b
  valve 4 p-roof p roof
  valve 5 outside roof yard
  """

fn groups_when(open_valves: [Int]) -> List<Group> {
  groups(diagram.parse(lab, 6), List.filled_by(6, valve => State.of(open_valves.has(valve))))
}

test "closed valves leave each place by itself" {
  expect groups_when([]) == [Group { members: [0] }, Group { members: [1] }, Group { members: [2] }]
}

test "open valves join places, whichever way they're written" {
  expect groups_when([0]) == [Group { members: [0, 1] }, Group { members: [2] }]
  expect groups_when([0, 1, 2, 3, 4]) == [Group { members: [0, 1, 2], vents: [3, 4] }]
}

test "nothing is joined through a vent" {
  expect groups_when([2, 3, 4, 5]) == [
    Group { members: [0], vents: [4] },
    Group { members: [1], vents: [3] },
    Group { members: [2], vents: [3] },
  ]
}

test "an unknown valve may be open" {
  expect groups(diagram.parse(lab, 6), List.filled(6, State.unknown))
    == groups_when([0, 1, 2, 3, 4, 5])
}
