// How positions change when a run of claims is taken out of a list and put back elsewhere.

// The claims in `start..end` go just before the one that was at `gap`. The default moves nothing.
pub data Renumbering { start: Size = 0, end: Size = 0, gap: Size = 0 }
  where start <= end and (gap <= start or end <= gap)

pub fn Renumbering.new_position(self, position: Size) -> Size {
  if @start <= position < @end {
    if @gap <= @start { position - (@start - @gap) } else { position + (@gap - @end) }
  } else if @gap <= position < @start {
    position + (@end - @start)
  } else if @end <= position < @gap {
    position - (@end - @start)
  } else {
    position
  }
}

pub fn Renumbering.old_position(self, position: Size) -> Size {
  claim @new_position(result) == position

  length = @end - @start
  undo = if @gap <= @start {
    Renumbering { start: @gap, end: @gap + length, gap: @end }
  } else {
    Renumbering { start: @gap - length, end: @gap, gap: @start }
  }

  undo.new_position(position)
}

pub proof fn no_two_claims_share_a_number(renumbering: Renumbering, a: Size, b: Size) {
  claim (renumbering.new_position(a) == renumbering.new_position(b)) == (a == b)
}

// The claims that move stay together, and the others stay in order on either side of the gap.
pub proof fn only_the_run_changes_places(renumbering: Renumbering, a: Size, b: Size) {
  spec moves_a = renumbering.start <= a < renumbering.end
  spec moves_b = renumbering.start <= b < renumbering.end
  spec distance = renumbering.new_position(b) - renumbering.new_position(a)
  claim if moves_a and moves_b { distance == b - a }
  claim if moves_a and not moves_b { (distance > 0) == (b >= renumbering.gap) }
  claim if not moves_a and not moves_b { (distance > 0) == (b > a) }
}

test "a run can move either way" {
  earlier = Renumbering { start: 3, end: 5, gap: 1 }
  expect List.filled_by(6, i => earlier.new_position(i)) == [0, 3, 4, 1, 2, 5]
  later = Renumbering { start: 1, end: 3, gap: 4 }
  expect List.filled_by(5, i => later.new_position(i)) == [0, 2, 3, 1, 4]
}
