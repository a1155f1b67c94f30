import error
import ./helpers { hours }
import ./service { entry, fetch_from, page }

// Parts of a JSON string, and the UTF-16 that each stands for.
table Piece      | written: Str | units: Str {
  letter         | "a"          | "0061"
  escaped_letter | `\u0061`     | "0061"
  backslash      | `\\`         | "005c"
  like_an_escape | "ud83d"      | "0075 0064 0038 0033 0064"
  high_half      | `\ud83d`     | "d83d"
  low_half       | `\uDE00`     | "de00"
  emoji          | "😀"         | "d83d de00"
  replacement    | `\ufffd`     | "fffd"
}

test "a page that can't be read isn't taken for an empty one" {
  body = each(
    Text(`{}`),
    page([entry("a", 1, "1e101")]),
    page([entry("a", 1, `"many"`)]),
    page([entry("a", 1)]).replace("value", "amount"),
    page([entry("a", 1)]).replace("recorded_at", "seen"),
    page([entry("a", 1)]).replace("T01:00:00.000Z", ""),
  )
  expect fetch_from([body, page([])], [hours(0, 5)]) fails error.Error { .. }
}

test "only a null ends the pages" {
  body = each(
    Text(`{"records":[]}`),
    page([entry("a", 1)]).replace(`,"next":null`, ""),
    page([entry("a", 1)], `"2"`).replace("next", "next_cursor"),
    page([entry("a", 1)], "2"),
    page([entry("a", 1)], "false"),
  )
  whole = page([entry("a", 1)])
  expect fetch_from([body, whole], [hours(0, 5)]) fails error.Error { .. }
  expect fetch_from([whole, body], [hours(0, 5)]) fails error.Error { .. }
}

test "two ids that end in different halves of an emoji aren't taken for one fact" {
  both = page([entry(`parcel \ud83d`, 1), entry(`parcel \ud83e`, 2)])
  expect fetch_from([both, both], [hours(0, 5)]) fails error.Error { .. }
}

test "an id or a cursor is read exactly or refused, and other fields may hold anything" (
  pieces: List<Piece>,
) {
  written = pieces.map(piece => piece.written).join("")
  units = pieces.map(piece => piece.units).join(" ").replace("d83d de00", "1f600")
  characters = units.words().map(unit => Char.of(u32(unit.parse_digits(16) else panic("hex"))))

  plain = entry("a", 1)
  noted = page([plain.replace(`"id"`, `"note":"` + written + `","id"`)])
  with_id = [page([entry(written, 1)]), noted]
  with_cursor = [page([plain], `"` + written + `"`), noted, noted]
  expect fetch_from([noted, noted], [hours(0, 5)]).0.records.size == 1

  if characters.has(none) {
    expect fetch_from(with_id, [hours(0, 5)]) fails error.Error { .. }
    expect fetch_from(with_cursor, [hours(0, 5)]) fails error.Error { .. }
    return
  }

  meant = characters.filter_map(each => each).map(character => "{character}").join("")
  expect fetch_from(with_id, [hours(0, 5)]).0.records[0].id == meant
  expect fetch_from(with_cursor, [hours(0, 5)]).1[1].ends_with("&cursor={meant.percent_encode()}")
}
