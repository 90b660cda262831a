// Dates and names for tests that need many different ones.
import codec
import time { Date }

// The day that's this many after 1 January 2030.
pub fn date(offset: Int) -> Date {
  Date { year: 2030, month: 1, day: 1 }.plus_days(offset) else panic("the date is too far off")
}

// The store would pack similar names into little room.
pub fn random_name() -> Text { codec.hex(Random.bytes(32)) }
