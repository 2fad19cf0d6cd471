fn at_anchor(id: Size, berth: Cell, within_reach: List<Cell>) -> Voyage {
  Voyage {
    id,
    name: "Number {id}",
    kind: :barge,
    port: :marram,
    berth,
    anchorage: 0,
    stage: :anchored,
    stage_since: 0,
    within_reach,
  }
}

test "a ship that has to move only turns a later one out if there's no other berth" {
  later = at_anchor(1, 2, [2])
  expect choices([at_anchor(0, 1, [2, 3]), later]) == [some(3), some(2)]
  expect choices([at_anchor(0, 1, [2]), later]) == [some(2), none]
}
