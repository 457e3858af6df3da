// Where an edit, or the opening of a file, takes each claim. A deleted one has no new position.

// `old_positions` has the position that each claim had, in the order that they have now.
pub type Renumbering { pub readonly old_positions: List<Size>, new_positions: Map<Size, Size> }
  claim every at in 0..@old_positions.size { @new_positions.get(@old_positions[at]) == at }
  claim every position, at in @new_positions {
    at < @old_positions.size and @old_positions[at] == position
  }

pub fn Renumbering.of(take old_positions: List<Size>) -> Renumbering {
  claim result.old_positions == old old_positions

  var new_positions = Map<Size, Size>()
  for at, position in old_positions {
    if new_positions.has(position) { panic("each claim is placed once") }
    new_positions[position] = at
  }

  Renumbering { old_positions, new_positions }
}

pub fn Renumbering.size(self) -> Size { @old_positions.size }

pub fn Renumbering.keeps(self, position: Size) -> Bool { @new_positions.has(position) }

pub fn Renumbering.new_position(self, position: Size) -> Size { @new_positions[position] }

// Returns the new positions of those of the claims that are kept.
pub fn Renumbering.follow(self, positions: [Size]) -> List<Size> {
  claim every position in positions { not @keeps(position) or result.has(@new_position(position)) }
  claim every at in result { at < @size() and positions.has(@old_positions[at]) }
  claim if every position in positions { @keeps(position) } {
    result.size == positions.size
      and every i in 0..positions.size { result[i] == @new_position(positions[i]) }
  }

  positions.filter_map(position => @new_positions.get(position))
}

// Puts the same claims in another order, which lists them by their new positions.
pub fn Renumbering.reordered(self, order: [Size]) -> Renumbering {
  claim result.size() == @size() and order.size == @size()
  claim every at in 0..order.size { result.old_positions[at] == @old_positions[order[at]] }
  claim every position: Size { result.keeps(position) == @keeps(position) }

  changed = Renumbering.of(order.map(at => @old_positions[at]))
  if order.size != @size() or not @old_positions.all(position => changed.keeps(position)) {
    panic("each claim is placed once")
  }

  changed
}

test "a renumbering can close gaps and leave claims out" {
  renumbering = Renumbering.of([9, 0, 4])
  expect renumbering.follow([0, 1, 4, 9]) == [1, 2, 0]
  expect renumbering.keeps(4) and not renumbering.keeps(1)
}
