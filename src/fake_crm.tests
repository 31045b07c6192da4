// A customer database for tests. It keeps to the API in README.md, and checks at each write that
// nothing is erased and nobody is created twice.
import json { Json }
import server/scenarios { FakeResponse, PeerRequest, Peers }

pub type Fields = Map<Text, Text>

// A write whose company is "invalid" is rejected. One whose company is "poison" has its batch
// refused, and "crash" gets a 500 once the writes before it have been saved.
pub shared data FakeCrm {
  contacts: List<Fields> = [],  // A contact's id is its position.
  applied_keys: Set<Text> = Set(),
  batch_sizes: List<Size> = [],
  batches_until_outage: Int? = none,
}

data Write is Json { key: Text, id: Text?, fields: Fields }
data Bulk is Json { writes: List<Write> }
data Result is Json { key: Text, status: Text, error: Text? = none }
data Results is Json { results: List<Result> }
data Page is Json { contacts: List<Fields>, next: Text? }

pub FakeCrm is Peers {
  fn respond(edit self, request: PeerRequest) -> FakeResponse {
    if request.header("authorization") != "Bearer test-token" {
      return FakeResponse { status: 401 }
    }

    if @batches_until_outage == @batch_sizes.size { return FakeResponse { status: 503 } }
    match request.route {
      ["GET", "contacts"] => @page(request.query.get("cursor") else "from 0&")
      ["POST", "contacts", "bulk"] => {
        @bulk((json.try_decode<Bulk>(request.body) else panic("a malformed batch")).writes)
      }
      else => FakeResponse { status: 404 }
    }
  }
}

// Pages are short, and cursors need escaping.
fn FakeCrm.page(self, cursor: Str) -> FakeResponse {
  start = cursor.trim_prefix("from ").trim_suffix("&").to_int() else panic("a made-up cursor")
  end = min(start + 2, @contacts.size)
  var contacts = List<Fields>()
  for id in start..end {
    var contact = copy @contacts[id]
    contact["id"] = "{id}"
    contacts.push(contact)
  }

  next: Text? = if end < @contacts.size { "from {end}&" } else { none }
  FakeResponse { body: json.encode(Page { contacts, next }) }
}

fn FakeCrm.bulk(edit self, writes: [Write]) -> FakeResponse {
  @batch_sizes.push(writes.size)
  if writes.any(write => write.fields.get("company") == "poison") {
    return FakeResponse { status: 400 }
  }

  var results = List<Result>()
  for write in writes {
    if write.fields.get("company") == "crash" { return FakeResponse { status: 500 } }
    if write.fields.get("company") == "invalid" {
      results.push(Result { key: write.key, status: "rejected", error: "no such company" })
      continue
    }

    if @applied_keys.add(write.key) { @apply(write) }
    results.push(Result { key: write.key, status: "saved" })
  }

  FakeResponse { body: json.encode(Results { results: results.reversed() }) }
}

fn FakeCrm.apply(edit self, write: Write) {
  expect write.fields.all((_, value) => not value.is_blank())
  if write.id is some(id) {
    edit contact = @contacts[id.to_int() else panic("a made-up id")]
    for name, value in write.fields { contact[name] = value }
    return
  }

  for name in ["email", "phone"] {
    value = write.fields.get(name) else continue
    expect not @contacts.any(contact => contact.get(name) == value)
  }

  @contacts.push(write.fields)
}
