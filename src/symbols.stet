// The parts and blanks, which one line defines and other lines can use.
import ./pattern { Blank, Pattern }
import ./problem { Problem }

pub type Symbol = part(Text) | blank(Text)

pub fn Symbol.spelling(self) -> Text {
  match self {
    :part(label) => "<{label}>"
    :blank(label) => "\{{label}}"
  }
}

// What each symbol stands for, with the symbols that it uses written out.
pub type Definitions = Map<Symbol, Pattern>

pub fn look_up(definitions: Definitions, symbol: Symbol) -> read Pattern {
  definitions.get(symbol) else fail Problem.undefined(symbol.spelling())
}

pub fn look_up_blank(definitions: Definitions, label: Text) -> Frozen<Blank> {
  :blank(blank) = look_up(definitions, :blank(label)) else panic("a blank is defined as one")
  copy blank
}
