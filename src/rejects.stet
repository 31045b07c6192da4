// Writes the rejected rows as a sheet that can be corrected and imported again.
import csv
import ./outcomes { Outcome, Reason }
import ./plan { Problem }
import ./sheet { Sheet }

pub fn file(source: Sheet, outcomes: [Outcome]) -> Text {
  require outcomes.size == source.rows.size

  // As :words, a cell can't run as a formula, and a phone keeps its + or its leading 0.
  headings = sheet.note_headings + source.headings
  var writer =
    csv.Writer.for_people(source.separator, List.filled(headings.size, csv.ColumnFormat.words))
  writer.write_row(headings)
  for position, row in source.rows {
    :rejected(reason) = outcomes[position] else continue
    notes: List<Text> = ["{row.number}", explain(reason, source)]
    writer.write_row(notes + row.cells)
  }

  // Without a byte-order mark, Excel garbles accents.
  "\u{feff}{writer.take_text()}"
}

fn explain(reason: Reason, source: Sheet) -> Text {
  match reason {
    :not_sent(problem) => explain_problem(problem, source)
    :refused(message) => "the server refused it: {message}"
    :fails_alone(500) =>
      "the server fails on this row without saying why (status 500), and may have saved it"
    :fails_alone(status) => "the server refused it without saying why (status {status})"
    :unconfirmed =>
      "the import stopped before this row was confirmed, so it may or may not be saved"
    :first_row_rejected(first) =>
      "combined with row {source.rows[first].number}, which was rejected"
  }
}

fn explain_problem(problem: Problem, source: Sheet) -> Text {
  match problem {
    :flawed(flaw) => flaw.message
    :several_contacts(first, second) =>
      "ambiguous: matches both contact {first} and contact {second}"
    :maybe_colleague(id) => "ambiguous: contact {id} has this phone but another name or email"
    :maybe_different_people(first) => {
      "ambiguous: row {source.rows[first].number} and the rows linked to it by a phone may be different people"
    }
  }
}
