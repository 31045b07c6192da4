// Reads the spreadsheet, and turns each of its rows into a person's details.
import csv
import ./details { Details, Field }
import ./phone { CountryCode }
import ./tidy { Value }

// The columns that a file of rejected rows has before the sheet's own.
pub const note_headings: List<Text> = ["import_row", "import_error"]

// `number` is the one that a spreadsheet shows beside the row, and `cells` are as they were typed.
pub data Row { number: Size, cells: List<Text> }

pub type Sheet {
  pub readonly separator: csv.Separator,
  pub readonly headings: List<Text>,
  pub readonly rows: List<Row>,
  columns: Map<Field, Size>,
}

// Why none of a sheet can be used.
pub type Unusable = no_key_column | repeated_column(Field)

pub Unusable is Shown {
  fn text(self) -> LogLine {
    match self {
      :no_key_column => "the first row has to name an email or a phone column"
      :repeated_column(field) => "more than one column is for {field.name}"
    }
  }
}

// Why one row can't be used.
pub table Flaw | message: Str {
  extra_cells  | "the row has more cells than there are headings"
  bad_email    | "the email isn't one valid address"
  bad_phone    | "the phone isn't one valid number; try writing it with + and its country code"
  no_key       | "the row has neither an email nor a phone"
}

pub type Reading = sound(Details) | flawed(Flaw)

const leniency = csv.Leniency {
  quotes: :allow_stray,
  trim_around_quotes: true,
  allow_lone_cr: true,
}

pub fn read(text: Str) -> Sheet {
  separator = find_separator(text)
  repaired = csv.repair(text, separator, leniency)

  var reader = csv.reader(repaired, separator), rows = List<Row>(), notes = Set<Size>()
  while reader.next() {
    if rows.is_empty() { notes = find_note_columns(reader.row) }
    cells = own_cells(reader.row, notes)

    // A spreadsheet saves its empty rows as `,,`, and they aren't anyone's.
    if cells.all(cell => tidy.is_blank(cell)) { continue }
    rows.push(Row { number: reader.row_number, cells })
  }

  if rows.is_empty() { fail Unusable.no_key_column }
  var headings = rows.remove(0).cells
  while headings.last() is some(heading) and tidy.is_blank(heading) { _ = headings.pop() }
  columns = find_columns(headings)
  Sheet { separator, headings, rows, columns }
}

// Goes by the headings alone, since the cells below them can mislead `csv.guess_separator`.
fn find_separator(text: Str) -> csv.Separator {
  separators: List<csv.Separator> = [',', ';', '\t']
  separators.max_by(separator => count_known_headings(text, separator))
    else panic("there are three")
}

fn count_known_headings(text: Str, separator: csv.Separator) -> Size {
  repaired = csv.repair(text, separator, leniency)
  var reader = csv.reader(repaired, separator)
  while (reader.next() catch _ { false }) {
    if reader.row.all(cell => tidy.is_blank(cell)) { continue }
    return reader.row.count(heading => field_named(simplified(heading)) is not none)
  }

  0
}

fn find_note_columns(headings: [Text]) -> Set<Size> {
  Set.of(note_headings.filter_map(heading => headings.find(heading)))
}

// Leaves out what a file of rejected rows adds: its notes, and the ' that guards a cell.
fn own_cells(cells: [Text], notes: Set<Size>) -> List<Text> {
  var kept = List<Text>()
  for column, cell in cells {
    if not notes.has(column) { kept.push(csv.unescape_formula(cell)) }
  }

  kept
}

fn find_columns(headings: [Text]) -> Map<Field, Size> {
  var columns = Map<Field, Size>()
  for column, heading in headings {
    field = field_named(simplified(heading)) else continue
    if columns.has(field) { fail Unusable.repeated_column(field) }
    columns[field] = column
  }

  if not columns.has(:email) and not columns.has(:phone) { fail Unusable.no_key_column }
  columns
}

// "E-mail", "email" and " E_Mail" are one heading.
fn simplified(heading: Str) -> Text {
  var kept = ""
  for c in tidy.visible(heading).chars {
    if not c.is_space() and c is not '_' | '-' { kept.push_char(c.lower_ascii()) }
  }

  kept
}

table field_named(heading: Str) -> Field? {
  "firstname" or "givenname"              => :first_name
  "lastname" or "surname" or "familyname" => :last_name
  "email" or "emailaddress"               => :email
  "phone" or "phonenumber" or "telephone" => :phone
  "company" or "organization" or "organisation" => :company
  "jobtitle" or "title"                   => :job_title
  else                                    => none
}

// Returns the headings of the columns that aren't imported.
pub fn Sheet.unused_headings(self) -> List<Text> {
  @headings.filter(heading => {
    not tidy.is_blank(heading) and field_named(simplified(heading)) is none
  })
}

pub fn Sheet.readings(self, home: CountryCode) -> List<Reading> {
  claim result.size == @rows.size

  @rows.map(row => Reading.sound(@details(row, home)) catch flaw { :flawed(flaw) })
}

fn Sheet.details(self, row: Row, home: CountryCode) -> Details fails Flaw {
  // An extra cell usually means that a stray comma has pushed the others into the wrong columns.
  if row.cells.size > @headings.size {
    if row.cells[@headings.size..].any(cell => not tidy.is_blank(cell)) { fail Flaw.extra_cells }
  }

  details = Details.from_each(field => {
    // A row may leave off its last cells.
    cell = try row.cells.get(try @columns.get(field))
    tidy_cell(field, cell, home)
  })

  if details.email is none and details.phone is none { fail Flaw.no_key }
  details
}

fn tidy_cell(field: Field, cell: Str, home: CountryCode) -> Value? fails Flaw {
  if tidy.is_blank(cell) { return none }
  match field {
    :email => some(tidy.email(cell) else fail Flaw.bad_email)
    :phone => some(phone.international(cell, home) else fail Flaw.bad_phone)
    :first_name | :last_name | :company | :job_title => tidy.words(cell)
  }
}
