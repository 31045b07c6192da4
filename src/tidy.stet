// Gives each cell one spelling, so that equal values can be recognized by comparing them.
import unicode

// What a cell holds when it isn't blank. Only these are ever sent to the server.
pub type Value = Text where not is_blank(it)

// A blank cell looks empty to a person, whatever spaces or invisible characters it has.
pub fn is_blank(cell: Str) -> Bool { cell.chars.all(c => c.is_space() or is_invisible(c)) }

fn is_invisible(c: Char) -> Bool {
  unicode.is_default_ignorable(c) or c is '\u{0}'..='\u{1f}' | '\u{7f}'..='\u{9f}'
}

// Trims the cell, and turns each run of spaces or line breaks into one space. Returns none if it's
// blank.
pub fn words(cell: Str) -> Value? { Value.of(unicode.nfc(unicode.words(cell).list().join(" "))) }

// Drops the invisible characters that come along when an address or a number is pasted.
pub fn visible(cell: Str) -> Text {
  var kept = ""
  for c in cell.chars {
    if c.is_space() or not is_invisible(c) { kept.push_char(c) }
  }

  kept
}

// Returns the address in lower case, without `mailto:` or a name before it in `Ann <ann@x.com>`.
// Returns none unless the cell has exactly one address.
pub fn email(cell: Str) -> Value? {
  lowered = unicode.nfc(unicode.lower(visible(cell)))
  address = without_name(unicode.trim(lowered)).trim_prefix("mailto:")
  (mailbox, some(domain)) = address.cut('@') else return none
  if not is_mailbox(mailbox) or not is_domain(domain) { return none }
  Value.of(address)
}

fn without_name(text: Str) -> Str {
  (name, some(rest)) = text.cut('<') else return text
  address = rest.strip_suffix(">") else return text

  // An @ before the bracket may be a second address, which mustn't be dropped unnoticed.
  if name.has('@') { text } else { address.trim() }
}

fn is_mailbox(mailbox: Str) -> Bool { is_dotted(mailbox, signs: "!#$%&'*+-/=?^_`\{|\}~") }

fn is_domain(domain: Str) -> Bool { domain.has('.') and is_dotted(domain, signs: "-") }

// Whether the text is letters, digits and these signs, with single dots between them.
fn is_dotted(text: Str, signs: Str) -> Bool {
  text.split('.').all(part => {
    not part.is_empty() and part.chars.all(c => is_alphanumeric(c) or signs.chars.has(c))
  })
}

fn is_alphanumeric(c: Char) -> Bool {
  c.is_digit() or unicode.is_letter(c) or unicode.category(c).label.starts_with("M")
}
