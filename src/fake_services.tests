// Both history services, as README.md describes them.
import json { Json }
import time
import server/scenarios { FakeResponse, PeerRequest, Peers }
import ./columns { Service }
import ./history { Record }

// Far fewer than the program asks for, so that even a short log takes several pages.
const max_page_size = 2

pub data Logged { service: Service, series: Text, key: Text, record: Record }

pub shared type FakeServices { log: List<Logged> = [], rewrite: (Text, Text)? = none }

pub fn FakeServices.new() -> FakeServices { FakeServices {} }

pub fn FakeServices.append(edit self, take logged: Logged) { @log.push(logged) }

// Makes the services break their API, by replacing this text in every reply.
pub fn FakeServices.rewrite_replies(edit self, right: Str, wrong: Str) { @rewrite = (right, wrong) }

data Entry { id: Text, happened_at: Moment, recorded_at: Moment, value: F64? }
Entry is Json { writes_null = true }
data Page { records: List<Entry>, next: Text? }
Page is Json { writes_null = true }

pub FakeServices is Peers {
  fn respond(edit self, request: PeerRequest) -> FakeResponse {
    expect request.route == ["GET", "records"]
    found = @log.filter(logged => is_asked_for(logged, request))
    start = (request.query.get("cursor") else "0").to_int() else return FakeResponse { status: 400 }
    limit = request.query["limit"].to_int() else return FakeResponse { status: 400 }
    end = min(start + min(limit, max_page_size), found.size)
    records = found[start..end].map(logged => {
      Record { id, happened_at, recorded_at, value } = logged.record
      Entry { id, happened_at, recorded_at, value }
    })

    var body = json.encode(Page { records, next: if end < found.size { "{end}" } else { none } })
    if @rewrite is some((right, wrong)) { body = body.replace(right, wrong) }
    FakeResponse { body }
  }
}

fn is_asked_for(logged: Logged, request: PeerRequest) -> Bool {
  recorded_at = logged.record.recorded_at
  if bound(request, "recorded_after") is some(after) and recorded_at <= after { return false }
  if bound(request, "recorded_through") is some(through) and recorded_at > through { return false }
  logged.service.name == request.peer
    and logged.series == request.query["series"]
    and logged.key == request.query["key"]
}

fn bound(request: PeerRequest, name: Str) -> Moment? { time.parse(try request.query.get(name)) }
