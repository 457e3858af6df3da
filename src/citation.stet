// One reference to other claims, such as "claim 3" or "claim 1 or 2". Claims are named by position,
// which is one less than the number that a reader sees.
import ./renumbering { Renumbering }

// "Claim 1, 2 or 4" has the lead "Claim ", and the joints ", " and " or ".
pub type Form = numbers(lead: Text, joints: List<Text>)

// A reference with several `targets` names them as alternatives. `after` has the words from its end
// up to the next reference.
pub data Citation { targets: List<Size>, form: Form, after: Text } where targets.size > 0

pub fn Citation.single(target: Size, after: Str) -> Citation {
  Citation { targets: [target], form: :numbers("claim ", []), after }
}

pub fn Citation.text(self) -> Text {
  :numbers(lead, joints) = @form
  var text = "{lead}{@targets[0] + 1}"
  for i, joint in joints { text.add("{joint}{@targets[i + 1] + 1}") }
  text + @after
}

// "Claim 1 or 1" has just one alternative.
pub fn Citation.has_several(self) -> Bool { @targets.any(target => target != @targets[0]) }

// Whether two references are the same, but for following their claims to new positions.
pub spec fn is_renamed(before: Citation, after: Citation, renumbering: Renumbering) -> Bool {
  after.after == before.after
    and after.form == before.form
    and after.targets.size == before.targets.size
    and every t in 0..before.targets.size {
      after.targets[t] == renumbering.new_position(before.targets[t])
    }
}

pub fn Citation.renumbered(self, renumbering: Renumbering) -> Citation {
  claim is_renamed(self, result, renumbering)

  Citation { ..self, targets: @targets.map(target => renumbering.new_position(target)) }
}
