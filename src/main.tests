// These tests run the real main against a fake server, on a simulated disk, network and clock.
import csv
import server/scenarios {
  CommandResult, PeerResponse, Peers, peer_address, read_file, run_command, set_peer, wait,
  write_file,
}
import ./fake_crm { FakeCrm, Fields }

with scenarios
with Peers = FakeCrm {}

const header = "email,phone,first name,company"
const import_sheet = "sheet.csv --rejects rejects.csv --country-code 1"

fn with_sheet(rows: [Text], story: fn()) {
  settings: [Str] = ["CRM_URL={peer_address("crm")}", "CRM_TOKEN=test-token"]
  scenarios.run(main, autostart: false, settings: settings, () => {
    write_file("sheet.csv", "{header}\n{rows.join("\n")}\n")
    story()
  })
}

// Takes the same cells as a row of the sheet.
fn contact(row: Str) -> Fields {
  names = ["email", "phone", "first_name", "company"]
  var fields = Map<Text, Text>()
  for column, cell in row.split(',').list() {
    if not cell.is_empty() { fields[names[column]] = cell }
  }

  fields
}

fn seed(rows: [Str]) { Peers.contacts = rows.map(row => contact(row)) }

// Returns the number and the reason of each rejected row.
fn rejected() -> List<Text> {
  rows = csv.rows(read_file("rejects.csv") else panic("no file of rejected rows"), ',')
  rows[1..].map(row => "{row[0]}: {row[1]}")
}

test "a sheet with every kind of row" {
  rows: List<Text> = [
    " ANN@x.com,,,Bolt",
    "bob@x.com,415.555.0102,,",
    "dee@x.com,,Dee,",
    "Dee <dee@x.com>,(415) 555-0104,,Acme",
    "ann@x.com,4155550103,,Core",
    "eve@x,,Eve,",
    "fay@x.com,,Fay,invalid",
    "gus@x.com,,Gus,poison",
  ]
  with_sheet(rows, () => {
    seed([
      "ann@x.com,+14155550101,Ann,Acme",
      "Bob@X.com,(415) 555-0102,Bob,Acme",
      ",415-555-0103,Cy,",
    ])
    expect run_command(import_sheet) == CommandResult {
      exit_code: 1,
      stdout: "8 rows: 1 created, 1 updated, 1 unchanged, 1 combined, 4 rejected\n",
    }

    expect Peers.contacts == [
      contact("ann@x.com,+14155550101,Ann,Bolt"),
      contact("Bob@X.com,(415) 555-0102,Bob,Acme"),
      contact(",415-555-0103,Cy,"),
      contact("dee@x.com,+14155550104,Dee,Acme"),
    ]
    expect rejected() == [
      "6: ambiguous: matches both contact 0 and contact 2",
      "7: the email isn't one valid address",
      "8: the server refused it: no such company",
      "9: the server refused it without saying why (status 400)",
    ]
  })
}

test "the rejected rows can be corrected and imported" {
  with_sheet(["ann@x.com,,Ann,", "bob@x,+1 415 555 0102,Bob,"], () => {
    expect run_command(import_sheet).exit_code == 1
    write_file("fixed.csv", (read_file("rejects.csv") else "").replace("bob@x", "bob@x.com"))
    expect run_command("fixed.csv --rejects rejects.csv --country-code 1") == CommandResult {
      stdout: "1 row: 1 created, 0 updated, 0 unchanged, 0 combined, 0 rejected\n",
    }

    expect Peers.contacts == [contact("ann@x.com,,Ann,"), contact("bob@x.com,+14155550102,Bob,")]
    expect rejected() == []
  })
}

test "a column that isn't imported is pointed out" {
  with_sheet([], () => {
    write_file("sheet.csv", "email,Full name\n")
    expect run_command(import_sheet) == CommandResult {
      stdout: "0 rows: 0 created, 0 updated, 0 unchanged, 0 combined, 0 rejected\n",
      stderr: "import-contacts: the column \"Full name\" isn't imported\n",
    }
  })
}

test "a run that can't start sends nothing" {
  (command, message) = each(
    ("sheet.csv --rejects ./sheet.csv --country-code 1", "would overwrite the sheet"),
    ("sheet.csv --rejects nowhere/rejects.csv --country-code 1", "nothing was imported"),
    ("missing.csv --rejects rejects.csv --country-code 1", "no such file"),
    ("names.csv --rejects rejects.csv --country-code 1", "an email or a phone column"),
    ("latin1.csv --rejects rejects.csv --country-code 1", "UTF-8"),
    ("sheet.csv --rejects rejects.csv", "--country-code"),
    ("sheet.csv --rejects rejects.csv --country-code 1 --batch-size 0", "--batch-size"),
  )
  with_sheet(["ann@x.com,,,"], () => {
    write_file("names.csv", "name\nAnn\n")
    write_file("latin1.csv", concat(["email,company\nann@x.com,Caf", [u8(0xe9)]]))
    run = run_command(command)
    expect run.exit_code == 2 and run.stderr.contains(message)
    expect Peers.batch_sizes == []
  })
}

// ## When things fail

const people: List<Text> = [
  "a@x.com,,A,", "b@x.com,,B,", "a@x.com,,,Acme", ",+14155550103,C,", "d@x.com,,D,",
]

test "a batch that fails partway is halved without creating anyone twice" {
  with_sheet(["a@x.com,,,", "b@x.com,,,", "c@x.com,,,crash", "d@x.com,,,"], () => {
    expect run_command(import_sheet).stdout
      == "4 rows: 3 created, 0 updated, 0 unchanged, 0 combined, 1 rejected\n"
    expect Peers.batch_sizes == [4, 2, 2, 1, 1, 1]
    expect Peers.contacts.size == 3
    expect rejected()
      == ["4: the server fails on this row without saying why (status 500), and may have saved it"]
  })
}

test "nothing is sent or written unless the contacts can be listed" {
  trouble: PeerResponse = each(:down, :stall, :drop, :status(401), :status(500))
  with_sheet(people, () => {
    set_peer("crm", trouble)
    run = run_command(import_sheet)
    expect run.exit_code == 3 and run.stdout == "" and run.stderr.contains("nothing was imported")
    expect read_file("rejects.csv") is none
  })
}

test "after an outage, the rejected rows finish the job" {
  with_sheet(people, () => {
    Peers.batches_until_outage = 1
    expect run_command("{import_sheet} --batch-size 2") == CommandResult {
      exit_code: 3,
      stdout: "5 rows: 2 created, 0 updated, 0 unchanged, 1 combined, 2 rejected\n",
      stderr: "import-contacts: stopped early, so import the rejected rows again later: "
        + "\"the server answered with status 503\"\n",
    }

    Peers.batches_until_outage = none
    expect run_command("rejects.csv --rejects again.csv --country-code 1").exit_code == 0
    expect_people_once()
  })
}

fn expect_people_once() {
  expected = ["a@x.com,,A,Acme", "b@x.com,,B,", ",+14155550103,C,", "d@x.com,,D,"]
  expect Peers.contacts.size == expected.size
  for row in expected { expect Peers.contacts.has(contact(row)) }
}

// The user waits for calls that were under way, and imports what came back. If nothing did, the
// run never began to send.
fn finish_import() {
  set_peer("crm", :ok)
  wait(1m)
  remaining = if read_file("rejects.csv") is none { "sheet.csv" } else { "rejects.csv" }
  _ = run_command("{remaining} --rejects again.csv --country-code 1")
  expect_people_once()
}

test "whatever fails, kills included, no row is lost and nobody is created twice" {
  set_time_limit(120s)
  with_sheet(people + ["p@x.com,,P,poison"], () => {
    _ = simulate(() => run_command("{import_sheet} --batch-size 4"))
    finish_import()
  })
}

test "with a flaky server, no row is lost and nobody is created twice" {
  set_time_limit(120s)
  with_sheet(people + ["p@x.com,,P,poison"], () => {
    set_peer("crm", :flaky(40))
    _ = simulate(only: [], () => run_command("{import_sheet} --batch-size 4"))
    finish_import()
  })
}

// ## Generated sheets

// There are few values, so that rows and contacts overlap. 0 is a blank.
type Choice = Int where 0 <= it <= 3
data Person { email: Choice, phone: Choice, name: Choice }
type People = List<Person> where it.size <= 8

// Each row gets its own company, which shows where the row has been applied.
fn Person.row(self, company: Str) -> Text {
  email = if @email == 0 { "" } else { "p{@email}@x.com" }
  phone = if @phone == 0 { "" } else { "+1415555010{@phone}" }
  name = if @name == 0 { "" } else { "Name{@name}" }
  "{email},{phone},{name},{company}"
}

fn Person.is_match(self, other: Person) -> Bool {
  (@email != 0 and @email == other.email) or (@phone != 0 and @phone == other.phone)
}

test "any sheet keeps the rules" (saved: People, typed: People) {
  set_time_limit(120s)
  before = saved.first_items(3).map(person => contact(person.row("Old")))
  rows = List.filled_by(typed.size, position => typed[position].row("Row{position + 2}"))
  with_sheet(rows, () => {
    Peers.contacts = before
    summary = run_command("{import_sheet} --batch-size 3").stdout
    [total, created, updated, unchanged, combined, refused] =
      summary.words().filter_map(word => word.to_int()) else panic("no summary")
    after = Peers.contacts

    expect total == rows.size and total == created + updated + unchanged + combined + refused
    expect created == after.size - before.size
    expect updated
      == List.filled_by(before.size, id => after[id] != before[id]).count(is_changed => is_changed)
    expect refused == rejected().size

    for id, old_contact in before {
      expect old_contact.all((name, _) => after[id].has(name))
      if old_contact.get("email") is some(email) { expect after[id].get("email") == email }
    }

    var accepted = List<Text>()
    for position, person in typed {
      is_rejected = rejected().any(line => line.starts_with("{position + 2}:"))
      if saved.first_items(3).count(other => person.is_match(other)) > 1 { expect is_rejected }
      if is_rejected {
        expect not after.any(fields => fields.get("company") == "Row{position + 2}")
        continue
      }

      key = if person.email != 0 { "email" } else { "phone" }
      expect after.count(fields => fields.get(key) == contact(rows[position]).get(key)) == 1
      accepted.push(rows[position])
    }

    // The rows that went in have nothing more to do.
    calls = Peers.batch_sizes.size
    write_file("sheet.csv", "{header}\n{accepted.join("\n")}\n")
    expect run_command(import_sheet).exit_code == 0
    expect Peers.batch_sizes.size == calls
  })
}
