// The customer database's HTTP API, which README.md describes.
import error
import json { Json }
import web
import ./batches { Reply, Verdict }
import ./details { Details }
import ./directory { Contact, Directory }
import ./phone { CountryCode }
import ./tidy

pub type Crm { reads: web.Client, writes: web.Client }

pub fn Crm.new(api: web.Client) -> Crm {
  // Only one call is made at a time, so there's no crowd of retries for a budget to hold back.
  retry = web.Retry { max_attempts: 6, first_delay: 500ms, max_delay: 8s, budget: false }

  // A batch that gets a 500 is halved and not repeated, since one of its rows may be the cause.
  Crm {
    reads: with_retry(api, web.Retry { ..copy retry, statuses: [429, 500, 502, 503, 504] }),
    writes: with_retry(api, web.Retry { ..retry, keep_last_response: true }),
  }
}

fn with_retry(api: web.Client, retry: web.Retry) -> web.Client {
  web.Client { ..api, timeout: 30s, retry }
}

// ## Reading contacts

const page_size = 1000

data Page is Json { contacts: List<Listed>, next: Text? }

data Listed is Json {
  id: Text,
  first_name: Text?,
  last_name: Text?,
  email: Text?,
  phone: Text?,
  company: Text?,
  job_title: Text?,
}

// Reads every contact, since a search would miss those that the server spells in another way.
pub fn Crm.directory(self, home: CountryCode) -> Directory {
  var directory = Directory.new(), cursors = Set<Text>()
  var page = @reads.get_json<Page>("/contacts?limit={page_size}")
  loop {
    for listed in page.contacts { directory.add(listed.tidied(home)) }

    cursor = page.next else return directory
    if cursor.is_empty() { return directory }
    if not cursors.add(cursor) { fail error.other("the server's pages go round in a circle") }
    page = @reads.get_json<Page>("/contacts?limit={page_size}&cursor={cursor}")
  }
}

// An email or a phone that isn't valid is kept as words. It matches no row, but it isn't a blank.
fn Listed.tidied(self, home: CountryCode) -> Contact {
  details = Details.from_each(field => match field {
    :first_name => tidy.words(try @first_name)
    :last_name => tidy.words(try @last_name)
    :email => tidy.email(try @email) else tidy.words(try @email)
    :phone => phone.international(try @phone, home) else tidy.words(try @phone)
    :company => tidy.words(try @company)
    :job_title => tidy.words(try @job_title)
  })

  Contact { id: @id, details }
}

// ## Writing contacts

// The server applies each key at most once, so a write can be sent again in any batch, even if an
// earlier one was applied in part. With an `id` it's an update, and without one a new contact.
pub data KeyedWrite { key: Text, id: Text?, fields: Details }
KeyedWrite is Json

data BulkRequest is Json { writes: List<KeyedWrite> }
data BulkResponse is Json { results: List<WriteResult> }
data WriteResult is Json { key: Text, status: WriteStatus, error: Text? }
type WriteStatus = saved | rejected

pub fn Crm.save(self, batch: [KeyedWrite]) -> Reply {
  reply = @post(batch)

  // A lone write would take the blame, so see that the failure wasn't a passing one.
  if batch.size == 1 and reply is :failed(_) { @post(batch) } else { reply }
}

fn Crm.post(self, batch: [KeyedWrite]) -> Reply {
  body = json.encode(BulkRequest { writes: batch })
  call = web.Request { method: "POST", body: :json(body), effect: :repeatable }
  result = @writes.send("/contacts/bulk", call)
  :response(response) = result else return :unavailable(result.describe())
  match response.status {
    200..=299 => read_verdicts(batch, response)
    400 | 409 | 413 | 422 => :failed(response.status)
    500 if @is_working() => :failed(500)
    else => :unavailable("the server answered with status {response.status}")
  }
}

// Tells a server that one row upsets from one that's failing at everything.
fn Crm.is_working(self) -> Bool {
  _ = @reads.get("/contacts?limit=1") catch _ { return false }
  true
}

// Results are paired by key, so that one out of order or left out can't blame the wrong row.
fn read_verdicts(batch: [KeyedWrite], response: web.Response) -> Reply {
  claim if result is :answered(verdicts) { verdicts.size == batch.size }

  answer = response.parse_json<BulkResponse>() catch e {
    return :unavailable("the server's answer can't be read: {e.operator_message()}")
  }

  by_key = Map.of(answer.results, result => (result.key, result.verdict()))
  verdicts = batch.filter_map(write => by_key.get(write.key))
  if verdicts.size != batch.size or answer.results.size != batch.size {
    return :unavailable("the server's answer doesn't have one result for each write")
  }

  :answered(verdicts)
}

fn WriteResult.verdict(self) -> Verdict {
  match @status {
    :saved => :saved
    :rejected => :refused(@error else "no reason was given")
  }
}
