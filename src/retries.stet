// When a call is tried again. Every call only reads, so that's always safe. Errors and 429s each
// have their own allowance of tries and of waiting, and the two are the same size.
import backoff { Backoff }
import tasks
import web

pub const try_timeout = 30s
const max_tries = 5
const first_pause = 250ms
const max_pause = 2s

// How long Retry-After may ask a call to wait in all, which comes to 160 s. `web.with_retries` has
// no setting for this, and works it out in the same way.
const max_retry_after = (try_timeout + max_pause) * max_tries

// A 429 isn't among these, so it uses up none of their tries.
const on_errors = web.Retry {
  max_attempts: max_tries,
  first_delay: first_pause,
  max_delay: max_pause,
  statuses: [408, 425] + List.filled_by(100, offset => u16(500 + offset)),
  retry_truncated: true,
}

// Sends the call again if it's lost or cut short, or its status blames the service or the timing.
pub fn retry_errors(call: web.Request, send: fn() -> web.SendResult) -> web.SendResult {
  web.with_retries(call, on_errors, send)
}

// The run's own calls compete for a rate limit, so a 429 only counts against one while no other is
// getting past the limit either. This covers both services, since they may be behind one limit.
pub shared port Traffic = Tally { begin, end, tries_not_refused, is_idle }
default Traffic = Tally {}

const try_ended = tasks.Notify.new()

type Tally { under_way: Int = 0, not_refused: Int = 0 }

fn Tally.begin(edit self) { @under_way += 1 }

fn Tally.end(edit self, was_refused: Bool) {
  @under_way -= 1
  if not was_refused { @not_refused += 1 }
  try_ended.wake_all()
}

// Returns how many tries have ended in anything but a 429, even in an error or with no reply.
fn Tally.tries_not_refused(self) -> Int { @not_refused }

fn Tally.is_idle(self) -> Bool { @under_way == 0 }

// Sends the call until it gets something other than a 429, or until that looks hopeless. A run has
// only so many calls to get through, so one that's always refused still gives up in the end.
pub fn wait_out_rate_limit(send: fn() -> web.SendResult) -> web.SendResult {
  // The pauses and waits are counted from when another call was last seen not to be refused.
  var seen = Traffic.tries_not_refused()
  var pauses = Backoff.new(max_tries, first_pause, max_pause), asked_in_all = 0s
  loop {
    Traffic.begin()
    sent = send()
    was_refused = is_refused_for_now(sent)
    Traffic.end(was_refused)
    asked = web.retry_wait(sent)
    if not was_refused or asked > max_retry_after { return sent }

    asked_in_all += asked
    if pauses.retries_left == 0 or asked_in_all > max_retry_after {
      // The calls that used up the limit may not have been answered yet.
      _ = try_ended.wait_until(() => Traffic.tries_not_refused() > seen or Traffic.is_idle())
      if Traffic.tries_not_refused() == seen { return sent }
    }

    if Traffic.tries_not_refused() > seen {
      seen = Traffic.tries_not_refused()
      pauses.reset()
      asked_in_all = asked
    }

    if not pauses.wait(at_least: asked) { return sent }
  }
}

// Like `web.with_retries`, this takes a service's word that another try won't help.
fn is_refused_for_now(sent: web.SendResult) -> Bool {
  if sent is :response(response) and response.header("x-should-retry") == "false" { return false }
  sent.status() == 429
}
