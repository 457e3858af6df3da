// Why a claim's words can't be read, and what the user is told.

pub type WordingError =
  | blank
  | two_claims(Text)
  | bad_number(Text)
  | range
  | all_of_range
  | backward_range
  | nothing_precedes
  | quantity(Text)
  | unreadable
  | stray_word

pub WordingError is Shown {
  fn text(self) -> Text {
    problem = match self {
      :blank => return "a claim needs some wording"
      :two_claims(number) => "{number} could begin another claim, which needs a line of its own"
      :bad_number(number) => "there's no claim {number}"
      :range => "a range of claims can't be renumbered unless it's like \"claims 1 to 3\" "
        + "or \"any preceding claim\""
      :all_of_range => "a range can't stand for all of its claims, so write \"any one of\", "
        + "or list the claims with \"and\""
      :backward_range => "a range of claims has to go from a lower number to a higher one"
      :nothing_precedes => "no claim precedes this one"
      :quantity(number) => "{number} could be a claim or a quantity, so reword the quantity, "
        + "or put \"claim\" before each claim's number and a comma after it"
      :unreadable =>
        "a reference can only be renumbered if it's written in digits, as in \"of claim 1\""
      :stray_word => "the word \"claim\" has to be part of a reference, such as \"claim 1\", "
        + "\"claims 1 to 3\" or \"any preceding claim\""
    }

    "{problem}. A backslash (\\) before a word or a number marks it as ordinary text"
  }
}
