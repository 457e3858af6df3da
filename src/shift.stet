// How positions change when a run of claims is taken out of a list and put back elsewhere.
import ./renumbering { Renumbering }

// The claims in `start..end` go just before the one that was at `gap`.
pub data Shift { start: Size, end: Size, gap: Size }
  where start <= end and (gap <= start or end <= gap)

pub fn Shift.new_position(self, position: Size) -> Size {
  if @start <= position < @end {
    if @gap <= @start { position - (@start - @gap) } else { position + (@gap - @end) }
  } else if @gap <= position < @start {
    position + (@end - @start)
  } else if @end <= position < @gap {
    position - (@end - @start)
  } else {
    position
  }
}

pub fn Shift.old_position(self, position: Size) -> Size {
  claim @new_position(result) == position

  length = @end - @start
  undo = if @gap <= @start {
    Shift { start: @gap, end: @gap + length, gap: @end }
  } else {
    Shift { start: @gap - length, end: @gap, gap: @start }
  }

  undo.new_position(position)
}

// Keeps just the claims that come first afterward, up to `count` of them.
pub fn Shift.renumbering(self, count: Size) -> Renumbering {
  claim result.size() == count
  claim every position: Size {
    result.keeps(position) == (@new_position(position) < count)
      and (not result.keeps(position) or result.new_position(position) == @new_position(position))
  }

  renumbering = Renumbering.of(List.filled_by(count, at => @old_position(at)))
  prove every position: Size {
    if @new_position(position) < count {
      renumbering.old_positions[@new_position(position)] == position
    }
  }

  renumbering
}

pub proof fn no_two_claims_share_a_number(shift: Shift, a: Size, b: Size) {
  claim (shift.new_position(a) == shift.new_position(b)) == (a == b)
}

// The claims that move stay together, and the others stay in order on either side of the gap.
pub proof fn only_the_run_changes_places(shift: Shift, a: Size, b: Size) {
  spec moves_a = shift.start <= a < shift.end
  spec moves_b = shift.start <= b < shift.end
  spec distance = shift.new_position(b) - shift.new_position(a)
  claim if moves_a and moves_b { distance == b - a }
  claim if moves_a and not moves_b { (distance > 0) == (b >= shift.gap) }
  claim if not moves_a and not moves_b { (distance > 0) == (b > a) }
}

test "a run can move either way" {
  earlier = Shift { start: 3, end: 5, gap: 1 }
  expect List.filled_by(6, i => earlier.new_position(i)) == [0, 3, 4, 1, 2, 5]
  later = Shift { start: 1, end: 3, gap: 4 }
  expect List.filled_by(5, i => later.new_position(i)) == [0, 2, 3, 1, 4]
}
