// Sends one call to a service, and gets its whole reply, unzipped.
import gzip
import web
import ./retries

const max_page_bytes = 16 << 20

pub fn get(api: web.Client, address: Url) -> web.Response {
  // With `decompress`, an error whose gzip is damaged would lose its headers and not be retried.
  call = web.Request {
    headers: [("accept", "application/json"), ("accept-encoding", "gzip")],
    timeout: retries.try_timeout,
    max_body: max_page_bytes,
    truncate_body: true,  // so that an error whose body breaks off is retried by its status
  }

  sent = retries.retry_errors(call, () => {
    noticing_cuts(unzipped(retries.wait_out_rate_limit(() => api.send(address, call))))
  })

  sent.require_success(call)
}

// Only a successful reply's body is ever read, so an error is left as it came.
fn unzipped(take sent: web.SendResult) -> web.SendResult {
  :response(response) = sent else return sent
  [coding] = response.headers.all("content-encoding") else return sent
  is_gzip = coding.equals_no_case_ascii("gzip") or coding.equals_no_case_ascii("x-gzip")
  if not (is_gzip and response.ok()) or response.truncated { return sent }

  body = gzip.decompress(response.body, max_output: max_page_bytes) catch e {
    if e is not :too_big { return :truncated(response.status, :bad_gzip) }

    // This is how the client gives a body that's over the limit before it's unzipped.
    return :response(web.Response { ..response, truncated: true, truncation_accepted: true })
  }

  :response(web.Response {
    status: response.status,
    body,
    maybe_truncated: response.maybe_truncated,
  })
}

// If a server gives no length, only the JSON shows whether all of it came.
fn noticing_cuts(take sent: web.SendResult) -> web.SendResult {
  if sent is :response(response) and response.ok() and response.maybe_truncated {
    _ = response.json() catch _ { return :truncated(response.status, :ended_early) }
  }

  sent
}
