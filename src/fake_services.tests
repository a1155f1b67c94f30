// Both history services, as README.md describes them.
import json { Json }
import time
import server/scenarios { FakeResponse, PeerRequest, Peers }
import ./columns { Service }

// The times are sent as they're written here, with any offset and nanoseconds.
pub data Entry { id: Text, happened_at: Text, recorded_at: Text, value: F64? }
Entry is Json { writes_null = true }

pub data Logged { service: Service, series: Text, key: Text, entry: Entry }

pub type Period = each_second | any_span(Duration)

// A limit on the calls in a period, which the two services share. A refused call doesn't count.
pub data RateLimit {
  calls: Int,
  period: Period = :each_second,
  status: Int = 429,                             // of a refusal
  retry_after: Int? = 1,                         // in seconds
  delays_ms: List<Int> = [10, 100, 40, 70, 25],  // how long answers take, in turn
  refusal_delay_ms: Int = 0,
  refused_key: Text? = none,  // whose calls are refused even within the limit
  refusals: Int? = none,      // how many of that key's calls are, if not all
  errors: Int = 0,            // how many 500s each call gets besides
}

fn RateLimit.has_room(self, at: Moment, earlier_calls: [Moment]) -> Bool {
  used = earlier_calls.count(earlier => match @period {
    :each_second => earlier.seconds() == at.seconds()
    :any_span(span) => at - earlier < span
  })

  used < @calls
}

pub shared type FakeServices {
  log: List<Logged> = [],
  rewrite: (Text, Text)? = none,
  // Far fewer than the program asks for, so that even a short log takes several pages.
  max_page_size: Int = 2,
  pub readonly queries: List<Map<Text, Text>> = [],  // of the calls that weren't refused
  limit: RateLimit? = none,
  admitted_at: List<Moment> = [],
  key_refusals: Int = 0,
  admitted: Map<Text, Int> = Map(),  // for each call, how many of its tries were within the limit
  retry_times: Map<Text, Moment> = Map(),  // for each log, when its last Retry-After ends
}

pub fn FakeServices.new() -> FakeServices { FakeServices {} }

pub fn FakeServices.append(edit self, take logged: Logged) { @log.push(logged) }

pub fn FakeServices.set_page_size(edit self, size: Int) { @max_page_size = size }

pub fn FakeServices.set_limit(edit self, take limit: RateLimit) { @limit = limit }

// Makes the services break their API, by replacing this text in every reply.
pub fn FakeServices.rewrite_replies(edit self, right: Str, wrong: Str) { @rewrite = (right, wrong) }

data Page { records: List<Entry>, next: Text? }
Page is Json { writes_null = true }

pub FakeServices is Peers {
  fn respond(edit self, request: PeerRequest) -> FakeResponse {
    expect request.route == ["GET", "records"]
    if @refusal(request) is some(refused) { return refused }
    @queries.push(request.query)
    found = @log.filter(logged => is_asked_for(logged, request))
    start = (request.query.get("cursor") else "0").to_int() else return FakeResponse { status: 400 }
    limit = request.query["limit"].to_int() else return FakeResponse { status: 400 }
    end = min(start + min(limit, @max_page_size), found.size)
    records = found[start..end].map(logged => logged.entry)
    var body = json.encode(Page { records, next: if end < found.size { "{end}" } else { none } })
    if @rewrite is some((right, wrong)) { body = body.replace(right, wrong) }
    delays = @limit?.delays_ms else [0]
    FakeResponse { body, delay_ms: delays[@queries.size % delays.size] }
  }
}

fn FakeServices.refusal(edit self, request: PeerRequest) -> FakeResponse? {
  limit = try @limit
  log = "{request.peer} {request.query["series"]} {request.query["key"]}"
  if @retry_times.get(log) is some(allowed) { expect request.at >= allowed }

  is_singled_out = request.query["key"] == limit.refused_key and @key_refusals != limit.refusals
  if is_singled_out {
    @key_refusals += 1
  } else if limit.has_room(request.at, @admitted_at) {
    @admitted_at.push(request.at)
    edit tries = @admitted.get_or_insert("{log} {request.query["limit"]}", 0)
    tries += 1
    return if tries <= limit.errors { FakeResponse { status: 500 } } else { none }
  }

  var refused = FakeResponse { status: limit.status, delay_ms: limit.refusal_delay_ms }
  if limit.retry_after is some(seconds) {
    refused.headers.push(("retry-after", "{seconds}"))
    @retry_times[log] = request.at + 1s * seconds
  }

  refused
}

fn is_asked_for(logged: Logged, request: PeerRequest) -> Bool {
  logged.service.name == request.peer
    and logged.series == request.query["series"]
    and logged.key == request.query["key"]
    and is_in_range(timestamp(logged.entry.recorded_at), request)
}

fn is_in_range(recorded_at: time.Timestamp, request: PeerRequest) -> Bool {
  if request.query.get("recorded_after") is some(after) and recorded_at <= timestamp(after) {
    return false
  }

  through = request.query.get("recorded_through") else return true
  recorded_at <= timestamp(through)
}

fn timestamp(text: Str) -> time.Timestamp {
  time.Timestamp.parse(text) catch _ { panic("a service is only given RFC 3339 timestamps") }
}
