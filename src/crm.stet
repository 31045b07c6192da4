// The customer database's HTTP API, which README.md describes.
import error
import json { Json }
import web
import ./details { Details }
import ./directory { Contact, Directory }
import ./phone { CountryCode }
import ./tidy

pub type Crm { reads: web.Client }

pub fn Crm.new(api: web.Client) -> Crm {
  // Only one call is made at a time, so there's no crowd of retries for a budget to hold back.
  retry = web.Retry { max_attempts: 6, first_delay: 500ms, max_delay: 8s, budget: false }
  reads = web.Retry { ..retry, statuses: [429, 500, 502, 503, 504] }
  Crm { reads: web.Client { ..api, timeout: 30s, retry: reads } }
}

// ## Reading contacts

const page_size = 1000

data Page is Json { contacts: List<Listed>, next: Text? }

data Listed is Json {
  id: Text,
  first_name: Text?,
  last_name: Text?,
  email: Text?,
  phone: Text?,
  company: Text?,
  job_title: Text?,
}

// Reads every contact, since a search would miss those that the server spells in another way.
pub fn Crm.directory(self, home: CountryCode) -> Directory {
  var directory = Directory.new(), cursors = Set<Text>()
  var page = @reads.get_json<Page>("/contacts?limit={page_size}")
  loop {
    for listed in page.contacts { directory.add(listed.tidied(home)) }

    cursor = page.next else return directory
    if cursor.is_empty() { return directory }
    if not cursors.add(cursor) { fail error.other("the server's pages go round in a circle") }
    page = @reads.get_json<Page>("/contacts?limit={page_size}&cursor={cursor}")
  }
}

// An email or a phone that isn't valid is kept as words. It matches no row, but it isn't a blank.
fn Listed.tidied(self, home: CountryCode) -> Contact {
  details = Details.from_each(field => match field {
    :first_name => tidy.words(try @first_name)
    :last_name => tidy.words(try @last_name)
    :email => tidy.email(try @email) else tidy.words(try @email)
    :phone => phone.international(try @phone, home) else tidy.words(try @phone)
    :company => tidy.words(try @company)
    :job_title => tidy.words(try @job_title)
  })

  Contact { id: @id, details }
}
