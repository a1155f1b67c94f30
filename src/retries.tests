import ./helpers { hours, record }
import ./history { History }
import ./service { Client, entry, page, source }

// Returns whether a fetch succeeds if these results come before the right ones, and its calls.
fn fetch_after(failures: [web.SendResult]) -> (Bool, Int) {
  right = web.reply(200, page([entry("a", 1)]))
  var http = web.FakeHttp { replies: failures + [right, right] }
  past: History? = with Http = edit http {
    Client.new("https://depots.example").fetch(source, [hours(0, 5)]) catch _ { none }
  }

  (past?.records == [record("a", 0, 1, 1.0)], http.sent.size)
}

test "a call that the service timed out is made again" {
  expect fetch_after([web.reply(408)]) == (true, 3)
}

fn expect_five_tries(failure: web.SendResult) {
  expect fetch_after(List.filled(4, failure)) == (true, 6)
  expect fetch_after(List.filled(5, failure)) == (false, 5)
}

test "a status gets five tries if it blames the service or the timing, and one if it blames the call" {
  status = u16(each(300..600))
  if status is 408 | 425 | 429 | 500..=599 {
    expect_five_tries(web.reply(status))
  } else {
    expect fetch_after([web.reply(status)]) == (false, 1)
  }
}

test "Retry-After is obeyed for up to 160 s a call" {
  status = u16(each(429, 503))
  wait_80 = web.reply(status, headers: [("retry-after", "80")])
  expect fetch_after([wait_80, wait_80]) == (true, 4)
  expect fetch_after([wait_80, wait_80, wait_80]) == (false, 3)
  expect fetch_after([web.reply(status, headers: [("retry-after", "161")])]) == (false, 1)
}

test "an error isn't retried if the service says that it won't help" {
  sent = web.reply(u16(each(429, 503)), headers: [("x-should-retry", "false")])
  expect fetch_after([sent]) == (false, 1)
}

test "a call that's lost or cut short gets five tries" {
  expect_five_tries(
    each(web.SendResult.timed_out, :lost(:no_response), :truncated(200, :ended_early))
  )
}

test "a page with no length gets five tries wherever it breaks off, and one if it's whole" {
  whole = page([entry("a", 1)])
  size = each(0..=whole.size)
  sent = web.SendResult.response(web.Response {
    status: 200,
    body: copy whole.bytes[..size],
    maybe_truncated: true,
    may_have_dropped: true,
  })

  if size < whole.size { expect_five_tries(sent) } else { expect fetch_after([sent]) == (true, 2) }
}
