// Cleans any text that comes from the user: a wording, a feature, a name or a line of a file.
import unicode

// Puts text on one line, with single spaces and no control characters.
pub fn tidy(text: Str) -> Text {
  unicode
    .split_where(text, c => c.is_space() or c.is_unsafe_to_print())
    .filter(word => not word.is_blank())
    .join(" ")
}

// Tidies text whose words will be compared, so it also drops what can't be seen. That comes first,
// since `tidy` would part a word at a direction mark.
pub fn visible(text: Str) -> Text {
  tidy(unicode.split_where(text, unicode.is_default_ignorable).join(""))
}
