// Turns the JSON that a service sends into a page of records.
import json { Json, RawJson }
import web
import ./api { Page }
import ./history { Record, Value }
import ./stamps { Stamp }

pub fn decode(response: web.Response) -> Page {
  reply = response.parse_json<Reply>()
  Page {
    records: reply.records.map(entry => entry.record()),
    next: exact_text(reply.next else panic("a Reply has a next, or null")),
  }
}

// Returns none unless this is a string of whole characters. Reading it as a Text would take any
// half of a surrogate pair for U+FFFD, so two ids or cursors could read alike.
fn exact_text(written: RawJson) -> Text? {
  if json.has_lone_surrogate(written.text()) { none } else { json.unquote(written.text()) }
}

type Id = RawJson where exact_text(it) is not none, "must be a string of whole characters"

// Only an explicit null ends the pages, so that a misnamed cursor can't cut a log short.
data Reply is Json { records: List<Entry>, next: RawJson? }
  where next is not none, "needs a next, or null",
    next is some(written) and (written.text() == "null" or exact_text(written) is not none),
    "needs a next that's a string of whole characters, or null"

// Only an explicit null withdraws a fact, so that a misnamed field can't empty the whole table.
data Entry is Json { id: Id, happened_at: Stamp, recorded_at: Stamp, value: Value?? }
  where value is not none, "needs a value, or null"

fn Entry.record(self) -> Record {
  Record {
    id: exact_text(@id) else panic("an Id is an exact text"),
    happened_at: stamps.rounded_down(@happened_at),
    recorded_at: stamps.rounded_up(@recorded_at),  // so that it never seems to come earlier
    value: @value else panic("an Entry has a value, or null"),
  }
}
