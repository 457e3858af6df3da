// The words that lead up to "claim" and belong to its reference, such as "any one of the".
import ../marks
import ./words { mark }

// One that `picks` takes some of a list after "claims", which then names alternatives however
// they're joined. One that `takes_preceding` can begin a phrase such as "any preceding claim". Each
// comes before any that it ends with.
pub table Quantifier | words: Str           | picks: Bool | takes_preceding: Bool {
  any_one_of         | "any one of"         | true        | true
  at_least_one_of    | "at least one of"    | true        | true
  either_one_of      | "either one of"      | true        | true
  anyone_of          | "anyone of"          | true        | true
  one_of             | "one of"             | true        | true
  any_of             | "any of"             | true        | true
  either_of          | "either of"          | true        | false
  any_one_or_more_of | "any one or more of" | true        | false
  one_or_more_of     | "one or more of"     | true        | false
  either             | "either"             | false       | false
  any                | "any"                | false       | true
}

// Between a quantifier and "claim" there can be any number of modifiers, from the next four lists.
const adjectives = ["the", "said", "dependent", "independent"]

// These can name claims by themselves, as in "any preceding claim".
const preceding_words = ["preceding", "previous", "foregoing"]

// These say where claims are, but need numbers too, as in "any of the above claims 1 to 3".
const place_words = [
  "above", "earlier", "prior", "aforementioned", "aforesaid", "hereinbefore", "following",
  "subsequent", "below",
]

// These only count after a quantifier, since they could be the claim's subject.
const claim_kinds = ["method", "apparatus", "product", "system", "patent"]

// After one of these, a list means all of its claims, and not a choice of them.
const all_words = ["all", "each", "every", "both"]

// In "any of the said claims", the `modifiers` are "the said ".
pub data Lead { start: Size, quantifier: Quantifier?, modifiers: Str }

// Reads the lead at the end of the text before a "claim". It may be empty.
pub fn Lead.ending(before: Str) -> Lead {
  described = without_modifiers(before, has_kinds: true)
  for quantifier in Quantifier.all {
    rest = without_words(described, [quantifier.words]) else continue
    if without_words(rest, ["the"]) is not none { break }  // "The one of" names a thing.
    return Lead { start: rest.size, quantifier, modifiers: before[described.size..] }
  }

  start = without_modifiers(before, has_kinds: false).size
  Lead { start, quantifier: none, modifiers: before[start..] }
}

pub fn Lead.offers_choice(self) -> Bool { @quantifier is some(quantifier) and quantifier.picks }

// Whether it's like that of "any preceding claim" or "any of the preceding claims".
pub fn Lead.names_preceding(self, is_plural: Bool) -> Bool {
  @quantifier is some(quantifier)
    and quantifier.takes_preceding
    and quantifier.picks == is_plural
    and without_words(@modifiers, preceding_words) == if is_plural { "the " } else { "" }
}

// Whether the text before a "claim" ends like "all", "each of the" or "every one of".
pub fn ends_with_all(before: Str) -> Bool {
  lead = without_modifiers(before, has_kinds: true)
  without_words(without_words(lead, ["one of", "of"]) else lead, all_words) is not none
}

fn without_modifiers(text: Str, has_kinds: Bool) -> Str {
  var rest = text
  loop {
    rest = without_words(rest, adjectives)
      else without_words(rest, preceding_words)
      else without_words(rest, place_words)
      else (if has_kinds { without_words(rest, claim_kinds) } else { none })
      else return rest
  }
}

// Takes one of the phrases, and the space after it, off the end of a text. It has to be whole
// words that aren't marked.
inline fn without_words(text: Str, phrases: [Str]) -> Str? {
  from text

  words = try text.strip_suffix(" ")
  for phrase in phrases {
    rest = words.strip_suffix(phrase) else continue
    is_part = rest.ends_with(mark) or rest.ends_with("-") or marks.ends_with_word(rest)
    if not is_part { return rest }
  }

  none
}
