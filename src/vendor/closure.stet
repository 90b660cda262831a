// Days that one vendor keeps clear of weddings.
import time { Date }
import server/store
import ../terms { ClosureName }

const max_days = 366

// The days from `first` to `last`, both included.
pub data Span { first: Date, last: Date } where is_span(first, last)

fn is_span(first: Date, last: Date) -> Bool {
  0 <= last.day_number() - first.day_number() < max_days
}

pub fn Span.parse(first: Str, last: Str) -> Span? {
  (start, end) = (try Date.parse(first), try Date.parse(last))
  if is_span(start, end) { Span { first: start, last: end } } else { none }
}

pub spec fn Span.covers(self, day: Date) -> Bool { @first <= day <= @last }

pub fn Span.days(self) -> List<Date> {
  claim every day: Date { result.has(day) == @covers(day) }

  @first.through(@last)
}

// One that has been reopened is kept, so that a late CLOSE can't close its days again.
pub data Closure { span: Span, is_reopened: Bool = false }

pub spec fn Closure.closes(self, day: Date) -> Bool { not @is_reopened and @span.covers(day) }

// A closure is found by each of its days, so a booking never has to look through the others.
pub data ClosureIndexes { day: store.Index<Date> }

pub ClosureIndexes is store.Indexes<ClosureName, Closure> {
  fn add_keys(edit self, _name: ClosureName, closure: Closure) {
    claim every day: Date {
      @day.has(day) == ((old @day).has(day) or closure.closes(day))
    }

    if closure.is_reopened { return }
    days = closure.span.days()
    for done, day in days {
      invariant every each: Date {
        @day.has(each) == ((old @day).has(each) or days[..done].has(each))
      }

      @day.add(day)
    }
  }
}

expect Span.parse("2027-09-11", "2027-09-11")?.days().size == 1
expect Span.parse("2028-01-01", "2028-12-31")?.days().size == 366
expect Span.parse("2027-01-01", "2028-01-01")?.days().size == 366
expect Span.parse("9999-12-30", "9999-12-31")?.days().size == 2
expect Span.parse("2028-01-01", "2029-01-01") is none
expect Span.parse("2027-10-02", "2027-10-01") is none
expect Span.parse("2027-02-01", "2027-02-29") is none
