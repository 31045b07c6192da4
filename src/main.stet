// Imports a sheet of contacts into the customer database at CRM_URL, with the token in CRM_TOKEN.
import cli
import client
import io
import uuid
import web
import ./batches { BatchSize, Delivery }
import ./crm { Crm, KeyedWrite }
import ./outcomes { Counts, Outcome }
import ./phone { CountryCode }
import ./plan { Step }
import ./rejects
import ./sheet { Sheet }

// Imports a CSV file of contacts. CRM_URL and CRM_TOKEN say where to.
data Options {
  sheet: cli.File,
  rejects: cli.File,            // where to write the rejected rows
  country_code: CountryCode,    // the calling code for phones that have none, such as 1 or 44
  batch_size: BatchSize = 100,  // the most contacts to send in one call
}

Options is cli.Cli {
  sheet as "SHEET",
  rejects as "--rejects FILE",
  country_code as "--country-code N",
  batch_size as "--batch-size N"
}

table Exit      | code: u8 {
  all_imported  | 0
  some_rejected | 1
  cannot_start  | 2
  unfinished    | 3
}

data Failure { exit: Exit, message: LogLine }

fn main() -> u8 {
  options = cli.read<Options>("import-contacts") catch e { return cli.report(e) }

  // The pool is quiet because a call's failure is reported once, below, and not at each attempt.
  with Http = client.new_pool(quiet: true) {
    run(options).code catch failure {
      io.report(failure.exit.code, "import-contacts: {failure.message}")
    }
  }
}

fn run(options: Options) -> Exit fails Failure {
  // Nothing is sent until there's a file to give the rows back in.
  claim before Crm.save(_, _) { save_rejects returned _ }

  server = connect()
  source = read_sheet(options)
  directory = server.directory(options.country_code) catch e {
    fail Failure {
      exit: :unfinished,
      message: "nothing was imported: can't list the contacts: {e}",
    }
  }

  steps = plan.steps(source.readings(options.country_code), directory)

  // If the run is killed, this file stays, with every row that it meant to send.
  save_rejects(options, source, outcomes.of_rows(steps, [])) catch e {
    fail Failure { exit: :cannot_start, message: "nothing was imported: {e}" }
  }

  delivery = deliver(server, steps, options.batch_size)
  report(options, source, outcomes.of_rows(steps, delivery.verdicts), delivery.stopped_by)
}

fn connect() -> Crm fails Failure {
  Crm.new(web.from_env(url: "CRM_URL", bearer: "CRM_TOKEN")) catch e {
    fail Failure { exit: :cannot_start, message: "{e}" }
  }
}

fn read_sheet(options: Options) -> Sheet fails Failure {
  path = options.sheet.path()
  is_overwritten = io.is_same_file(path, options.rejects.path()) catch e {
    fail Failure { exit: :cannot_start, message: "{e}" }
  }

  if is_overwritten {
    fail Failure { exit: :cannot_start, message: "--rejects would overwrite the sheet" }
  }

  source = sheet.read(io.read_text(path)) catch e {
    fail Failure { exit: :cannot_start, message: "can't use the sheet: {e}" }
  }

  for heading in source.unused_headings() {
    Log.line("import-contacts: the column {heading} isn't imported")
  }

  source
}

fn save_rejects(options: Options, source: Sheet, results: [Outcome]) {
  io.save(options.rejects.path(), rejects.file(source, results))
}

fn deliver(server: Crm, steps: [Step], batch_size: BatchSize) -> Delivery {
  run_id = uuid.v4(Random.bytes(16))
  var writes = List<KeyedWrite>()
  for position, step in steps {
    :send(write) = step else continue
    writes.push(KeyedWrite {
      key: "{run_id}-{position}",
      id: write.target(),
      fields: write.values(),
    })
  }

  batches.deliver(writes, batch_size, batch => server.save(batch))
}

fn report(options: Options, source: Sheet, results: [Outcome], stopped_by: Text?) -> Exit
    fails Failure {
  counts = outcomes.count(results)
  Console.print(summary(source.rows.size, counts))
  save_rejects(options, source, results) catch e {
    fail Failure {
      exit: :unfinished,
      message: "can't bring the file of rejected rows up to date: {e}",
    }
  }

  if stopped_by is some(reason) {
    fail Failure {
      exit: :unfinished,
      message: "stopped early, so import the rejected rows again later: {reason}",
    }
  }

  if counts.rejected == 0 { :all_imported } else { :some_rejected }
}

fn summary(rows: Size, counts: Counts) -> Text {
  noun = if rows == 1 { "row" } else { "rows" }
  "{rows} {noun}: {counts.created} created, {counts.updated} updated, "
    + "{counts.unchanged} unchanged, {counts.combined} combined, {counts.rejected} rejected"
}
