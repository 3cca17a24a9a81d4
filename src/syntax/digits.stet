// Recognizes numbers, for the slips that turn on them. A digit here is 0 to 9.

pub fn is_digits(text: Str) -> Bool {
  not text.is_empty() and text.bytes.all(byte => byte.is_digit())
}

pub fn without_sign(number: Str) -> Str {
  if number.get(0) is some('-' | '+') { number[1..] } else { number }
}

pub fn is_between_digits(before: Str, after: Str) -> Bool {
  before.bytes.last() is some('0'..='9') and after.get(0) is some('0'..='9')
}
