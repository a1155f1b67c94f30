// RFC 3339 timestamps, and the Moments on each side of one. A Moment is a whole microsecond, and is
// never in a leap second. `time.parse` alone would move a time in a leap second into the next one.
import time

pub type Stamp = Text where time.parse(it) is not none, "must be an RFC 3339 timestamp"

// Returns the last Moment that isn't after this time.
pub fn rounded_down(stamp: Stamp) -> Moment {
  moment = time.parse(stamp) else panic("a Stamp is a timestamp")
  if is_in_leap_second(stamp) { moment.round_down(1s) - 1us } else { moment }
}

// Returns the first Moment that isn't before this time.
pub fn rounded_up(stamp: Stamp) -> Moment {
  before = rounded_down(stamp)
  if is_in_leap_second(stamp) or is_between_microseconds(stamp) { before + 1us } else { before }
}

const seconds_position = "2027-01-04T09:30:".size

fn is_in_leap_second(stamp: Stamp) -> Bool { stamp.bytes[seconds_position..].starts_with("60") }

const digits = ascii_set("0123456789")

fn is_between_microseconds(stamp: Stamp) -> Bool {
  (_, some(rest)) = stamp.bytes.cut('.') else return false
  places = rest.skip(0, digits)
  places > 6 and rest[6..places].any(digit => digit != '0')
}
