// Short ways to write times in tests, as hours since 1970.
import ./windows { Window }

pub fn hour(count: Int) -> Moment { Moment.epoch() + 1h * count }

pub fn hours(start: Int, end: Int) -> Window { Window { start: hour(start), end: hour(end) } }
