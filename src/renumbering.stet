// Where an edit, or the opening of a file, takes each claim. A deleted one has no new position.

// `old_positions` has the position that each claim had, in the order that they have now.
pub type Renumbering { pub readonly old_positions: List<Size>, new_positions: Map<Size, Size> }
  claim every at in 0..@old_positions.size { @new_positions.get(@old_positions[at]) == at }
  claim every position, at in @new_positions {
    at < @old_positions.size and @old_positions[at] == position
  }

pub fn Renumbering.of(take old_positions: List<Size>) -> Renumbering {
  claim result.old_positions == old old_positions

  var new_positions = Map<Size, Size>()
  for at, position in old_positions {
    invariant every done in 0..at { new_positions.get(old_positions[done]) == done }
    invariant every other, place in new_positions { place < at and old_positions[place] == other }

    if new_positions.has(position) { panic("each claim is placed once") }
    new_positions[position] = at
  }

  Renumbering { old_positions, new_positions }
}

pub fn Renumbering.size(self) -> Size { @old_positions.size }

pub fn Renumbering.keeps(self, position: Size) -> Bool { @new_positions.has(position) }

pub fn Renumbering.new_position(self, position: Size) -> Size { @new_positions[position] }

// Returns the new positions of those of the claims that are kept.
pub fn Renumbering.follow(self, positions: [Size]) -> List<Size> {
  positions.filter_map(position => @new_positions.get(position))
}

test "a renumbering can close gaps and leave claims out" {
  renumbering = Renumbering.of([9, 0, 4])
  expect renumbering.follow([0, 1, 4, 9]) == [1, 2, 0]
  expect renumbering.keeps(4) and not renumbering.keeps(1)
}
