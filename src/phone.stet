// Writes phone numbers in international form (E.164), such as +14155550100.
import unicode
import ./tidy { Value }

// The calling code that's assumed for a number written without one, such as 1 or 44.
pub type CountryCode = Int where 1 <= it <= 999

// E.164 allows 15 digits, and the shortest numbers in use have 7. Both count the country's code.
const min_digits = 7
const max_digits = 15

// Returns the number as +DIGITS, followed by " x12" if it has an extension. Returns none if the
// cell isn't one number, or if its country would be a guess.
pub fn international(cell: Str, home: CountryCode) -> Value? {
  text = unicode.nfkc(tidy.visible(cell)).lower_ascii()
  (number, extension) = try split_extension(unicode.trim(text).trim_prefix("tel:"))
  digits = try international_digits(number, home)
  if not is_possible(digits) { return none }
  Value.of(if extension is some(line) { "+{digits} x{line}" } else { "+{digits}" })
}

fn split_extension(text: Str) -> (Str, Str?)? {
  for marker in ["extension", "ext.", "ext", "x", "#"] {
    (number, some(rest)) = text.cut_text(marker) else continue
    extension = rest.trim()
    if extension.is_empty() or not extension.bytes.all(byte => byte.is_digit()) { return none }
    return (number.trim_chars(before_extension), extension)
  }

  (text, none)
}

const before_extension = ascii_set(" ,;")

fn international_digits(number: Str, home: CountryCode) -> Text? {
  // In +44 (0)20 7946 0000, the 0 is only dialed at home.
  from_abroad = number.replace("(0)", "")
  if from_abroad.trim_prefix("(").strip_prefix("+") is some(rest) { return digits_of(rest) }

  dialed = try digits_of(from_abroad)
  if dialed.strip_prefix(if home == 1 { "011" } else { "00" }) is some(rest) { return "{rest}" }

  digits = try digits_of(number)
  "{home}{try national_digits(digits, home)}"
}

// The digits begin with the country's code.
fn is_possible(digits: Str) -> Bool {
  // A North American number has ten digits after its 1, and no area code begins with 0 or 1.
  if digits.starts_with("1") { return digits.size == 11 and digits[1] >= '2' }
  min_digits <= digits.size <= max_digits and not digits.starts_with("0")
}

// Returns none if there's anything but digits and punctuation, as in Excel's 4.15556E+09.
fn digits_of(text: Str) -> Text? {
  var digits = ""
  for c in text.chars {
    if c.is_digit() { digits.push_char(c) } else if not is_separator(c) { return none }
  }

  digits
}

fn is_separator(c: Char) -> Bool {
  c.is_space() or c is '(' | ')' | '.' | '/' | '-' | '\u{2010}'..='\u{2015}' | '\u{2212}'
}

// Returns what follows the country's code, for a number that's written as it's dialed at home.
fn national_digits(digits: Str, home: CountryCode) -> Str? {
  if home == 1 { return digits.trim_prefix("1") }
  if digits.starts_with(trunk_prefix(home)) and not keeps_leading_zero(home) {
    return digits.trim_prefix(trunk_prefix(home))
  }

  // A spreadsheet drops the + of a number, so these may have a country's code already.
  may_be_international = digits.starts_with("{home}") or digits.size > 10
  if may_be_international and not digits.starts_with("0") { none } else { digits }
}

// What's dialed before a number at home, and left out from abroad.
table trunk_prefix(country: CountryCode) -> Str {
  7    => "8"
  36   => "06"
  else => "0"
}

// In Italy and a few other countries, a leading 0 is part of the number.
fn keeps_leading_zero(country: CountryCode) -> Bool { country is 39 | 225 | 229 | 241 | 242 | 378 }
