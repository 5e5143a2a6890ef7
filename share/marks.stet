// The marks that a sentence puts round its words, in any script.
import unicode

// These are . , ; : ! ? and their like. Unicode's list lacks ellipses and three Armenian marks.
const stops = Set.of(having("Terminal_Punctuation") + ['…', '‥', '\u{55c}', '\u{55d}', '\u{55e}'])

// People also quote with backticks, and in Hebrew with these two.
const quotes = Set.of(having("Quotation_Mark") + ['`', '\u{5f3}', '\u{5f4}'])

const opening_brackets = Set.of(having("Open_Punctuation") + ['<', '＜'])

// Each closing bracket, with the one that opens it. Unicode lists them in pairs.
const closing_brackets = Map.of(having("Close_Punctuation") + ['>', '＞'], closing => {
  opening = opening_brackets.keys().filter(it => it < closing).max() else panic("nothing opens it")
  (closing, opening)
})

const dashes = Set.of(having("Dash"))

pub fn is_stop(letter: Char) -> Bool { stops.has(letter) }

pub fn is_quote(letter: Char) -> Bool { quotes.has(letter) }

pub fn is_opening_bracket(letter: Char) -> Bool { opening_brackets.has(letter) }

// Returns none for anything but a closing bracket.
pub fn bracket_closed_by(letter: Char) -> Char? { closing_brackets.get(letter) }

pub fn is_dash(letter: Char) -> Bool { dashes.has(letter) }

// Any quote or bracket may, since languages differ on which way they face.
pub fn may_come_before_a_word(letter: Char) -> Bool {
  is_quote(letter)
    or is_opening_bracket(letter)
    or closing_brackets.has(letter)
    or letter is '¿' | '¡'
}

pub fn may_come_after_a_word(letter: Char) -> Bool {
  may_come_before_a_word(letter) or is_stop(letter)
}

fn having(property: Str) -> List<Char> {
  var found = List<Char>()
  ranges = unicode.property_ranges(property) else panic("Unicode has no such property")
  for range in ranges.chunks(2) {
    for code in range[0]..=range[1] { found.push(Char.of(u32(code)) else panic("a surrogate")) }
  }

  found
}
