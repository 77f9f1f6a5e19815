// The characters that people can't tell apart from others, or can't see, in what they paste.

// Brazilian currency formatting puts one of these after R$. They count as ordinary spaces.
const no_break = "\u{a0}"
const narrow_no_break = "\u{202f}"

pub fn with_ordinary_spaces(text: Str) -> Text {
  text.replace(no_break, " ").replace(narrow_no_break, " ")
}

// Leaves the spaces inside the text as they are.
pub fn trim(text: Str) -> Str {
  var rest = text.trim()
  loop {
    shorter = rest.strip_prefix(no_break)
      else rest.strip_suffix(no_break)
      else rest.strip_prefix(narrow_no_break)
      else rest.strip_suffix(narrow_no_break)
      else return rest
    rest = shorter.trim()
  }
}

pub fn is_printable_ascii(c: Char) -> Bool { c is ' '..='~' }

// What to add to the message that refuses a value, which may look just like a good one.
pub fn hint(value: Str) -> Text {
  odd = with_ordinary_spaces(value).char_list().first_where(c => not is_printable_ascii(c))
    else return ""
  ". The value has the character U+{Int(odd).hex(4).upper_ascii()}"
}
