// The parts and blanks, which one line defines and other lines can use.

pub type Symbol = part(Text) | blank(Text)

pub fn Symbol.spelling(self) -> Text {
  match self {
    :part(label) => "<{label}>"
    :blank(label) => "\{{label}}"
  }
}
