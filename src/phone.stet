// Writes phone numbers in international form (E.164), such as +14155550100.
import unicode
import ./tidy { Value }

// The calling code that's assumed for a number written without one, such as 1 or 44.
pub type CountryCode = Int where 1 <= it <= 999

// E.164 allows 15 digits, and the shortest numbers in use have 7. Both count the country's code.
const min_digits = 7
const max_digits = 15

// Returns the number as +DIGITS, followed by " x12" if it has an extension. Returns none if the
// cell isn't one number, or if its country would be a guess.
pub fn international(cell: Str, home: CountryCode) -> Value? {
  text = unicode.nfkc(tidy.visible(cell)).lower_ascii()
  (number, extension) = try split_extension(unicode.trim(text).trim_prefix("tel:"))
  digits = try international_digits(number, home)
  if not is_possible(digits) { return none }
  Value.of(if extension is some(line) { "+{digits} x{line}" } else { "+{digits}" })
}

fn split_extension(text: Str) -> (Str, Str?)? {
  for marker in ["extension", "ext.", "ext", "x", "#"] {
    (number, some(rest)) = text.cut_text(marker) else continue
    extension = rest.trim()
    if extension.is_empty() or not extension.bytes.all(byte => byte.is_digit()) { return none }
    return (number.trim_chars(before_extension), extension)
  }

  (text, none)
}

const before_extension = ascii_set(" ,;")

fn international_digits(number: Str, home: CountryCode) -> Text? {
  if number.trim_prefix("(").strip_prefix("+") is some(rest) {
    return without_stray_zero(try digits_of(rest))
  }

  digits = try digits_of(number)
  if digits.strip_prefix(if home == 1 { "011" } else { "00" }) is some(rest) {
    return without_stray_zero(rest)
  }

  without_stray_zero("{home}{try national_digits(digits, home)}")
}

// In +44 (0)20 7946 0000 or +44 020 7946 0000, the 0 after the country's code is only dialed at
// home.
fn without_stray_zero(digits: Str) -> Text? {
  code = digits.first_bytes(code_size(try digits.first_bytes(2).to_int()))
  country = try CountryCode.of(try code.to_int())
  rest = digits.trim_prefix(code)
  if not rest.starts_with("0") or keeps_leading_zero(country) { return digits }

  national = rest.trim_prefix(trunk_prefix(country))
  if national.starts_with("0") { none } else { "{code}{national}" }
}

// How many digits a country's code has, going by the first two of the number.
table code_size(first_two: Int) -> Size {
  10..=19 or 70..=79                         => 1
  20 or 27 or 30..=34 or 36 or 39..=41 or 43..=49 => 2
  51..=58 or 60..=66 or 81 or 82 or 84 or 86 => 2
  90..=95 or 98                              => 2
  else                                       => 3
}

// The digits begin with the country's code.
fn is_possible(digits: Str) -> Bool {
  // Ten digits follow a 1 or a 7, and no North American area code begins with 0 or 1.
  if digits.starts_with("1") { return digits.size == 11 and digits[1] >= '2' }
  if digits.starts_with("7") { return digits.size == 11 }
  min_digits <= digits.size <= max_digits and not digits.starts_with("0")
}

// Returns none if there's anything but digits and punctuation, as in Excel's 4.15556E+09.
fn digits_of(text: Str) -> Text? {
  var digits = ""
  for c in text.chars {
    if c.is_digit() { digits.push_char(c) } else if not is_separator(c) { return none }
  }

  digits
}

fn is_separator(c: Char) -> Bool {
  c.is_space() or c is '(' | ')' | '.' | '/' | '-' | '\u{2010}'..='\u{2015}' | '\u{2212}'
}

// Returns what follows the country's code, for a number that's written as it's dialed at home.
fn national_digits(digits: Str, home: CountryCode) -> Str? {
  if home == 1 { return digits.trim_prefix("1") }
  if digits.starts_with(trunk_prefix(home)) and not keeps_leading_zero(home) {
    return digits.trim_prefix(trunk_prefix(home))
  }

  // A spreadsheet drops the + of a number, so these may have a country's code already.
  may_be_international = digits.starts_with("{home}") or digits.size > 10
  if may_be_international and not digits.starts_with("0") { none } else { digits }
}

// What's dialed before a number at home, and left out from abroad.
table trunk_prefix(country: CountryCode) -> Str {
  7    => "8"
  36   => "06"
  else => "0"
}

// In Italy and a few other countries, a leading 0 is part of the number.
fn keeps_leading_zero(country: CountryCode) -> Bool { country is 39 | 225 | 229 | 241 | 242 | 378 }
