// Waits out a service's rate limit, which the run's own calls compete for. A 429 only counts
// against a call while no other call is getting through either.
import backoff { Backoff }
import tasks
import web

// This covers both services, since they may be behind one limit.
pub shared port Traffic = Tally { begin, end, accepted, is_idle }
default Traffic = Tally {}

const try_ended = tasks.Notify.new()

type Tally { under_way: Int = 0, not_refused: Int = 0 }

fn Tally.begin(edit self) { @under_way += 1 }

fn Tally.end(edit self, was_refused: Bool) {
  @under_way -= 1
  if not was_refused { @not_refused += 1 }
  try_ended.wake_all()
}

fn Tally.accepted(self) -> Int { @not_refused }

fn Tally.is_idle(self) -> Bool { @under_way == 0 }

const max_refusals = 5
const max_retry_after = 160s

// Sends the call until it gets something other than a 429, or until that looks hopeless. A run has
// only so many calls to get through, so one that's always refused still gives up in the end.
pub fn wait_out(send: fn() -> web.SendResult) -> web.SendResult {
  // The pauses and waits are counted from when another call was last seen to get through.
  var accepted = Traffic.accepted(), pauses = Backoff.new(max_refusals, 250ms), asked_in_all = 0s
  loop {
    Traffic.begin()
    sent = send()
    was_refused = is_refused_for_now(sent)
    Traffic.end(was_refused)
    asked = web.retry_wait(sent)
    if not was_refused or asked > max_retry_after { return sent }

    asked_in_all += asked
    if pauses.retries_left == 0 or asked_in_all > max_retry_after {
      // The calls that used up the limit may not have been answered yet.
      _ = try_ended.wait_until(() => Traffic.accepted() > accepted or Traffic.is_idle())
      if Traffic.accepted() == accepted { return sent }
    }

    if Traffic.accepted() > accepted {
      accepted = Traffic.accepted()
      pauses.reset()
      asked_in_all = asked
    }

    if not pauses.wait(at_least: asked) { return sent }
  }
}

// Like `web.with_retries`, this takes a service's word that another try won't help.
fn is_refused_for_now(sent: web.SendResult) -> Bool {
  if sent is :response(response) and response.header("x-should-retry") == "false" { return false }
  sent.status() == 429
}
