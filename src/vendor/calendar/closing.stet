// CLOSE and REOPEN.
part of calendar

pub type CloseReply = closed | no(Refusal) | reopened | name_in_use

// A repeat changes nothing. A held day can't be closed, since its move may yet commit.
pub fn Calendar.close(edit self, name: ClosureName, span: Span) -> CloseReply {
  spec before = old self
  spec was = before.closures.row(name)

  // A new name closes its days exactly when no wedding has any of them.
  claim if was is none {
    (result is :closed) == every day: Date { not (span.covers(day) and before.is_taken(day)) }
  }

  claim if was is none {
    (result == :no(:date_booked)) == any day: Date { span.covers(day) and before.is_booked(day) }
  }

  // Whoever is told that the days are closed can rely on it, and no other day is affected.
  claim every day: Date {
    @is_closed(day) == (before.is_closed(day) or (result is :closed and span.covers(day)))
  }

  claim if result is :closed { @closures.row(name) == Closure { span } }

  // A refusal changes nothing, and nor does a name that has been used, even if it's reopened.
  claim if result is not :closed or was is not none { identical(self, before) }
  claim @closures.differs_only_at(before.closures, name)
  claim identical(self, Calendar { ..before, closures: @closures })

  if @closures.get(name) is some(closure) {
    if closure.span != span { return :name_in_use }
    return if closure.is_reopened { :reopened } else { :closed }
  }

  days = span.days()
  if days.any(day => @wedding_on(day) == :date_booked) { return :no(:date_booked) }
  if days.any(day => @wedding_on(day) == :date_held) { return :no(:date_held) }
  @closures.insert(name, Closure { span })
  :closed
}

// Ends a closure for good. Returns false if the name has never closed anything.
pub fn Calendar.reopen(edit self, name: ClosureName) -> Bool {
  spec before = old self

  claim result == (before.closures.row(name) is not none)

  // A day is left closed exactly when another closure covers it.
  claim every day: Date {
    @is_closed(day) == any other: ClosureName {
      other != name and before.closures.row(other) is some(closure) and closure.closes(day)
    }
  }

  claim @closures.differs_only_at(before.closures, name)
  claim identical(self, Calendar { ..before, closures: @closures })

  closure = @closures.get(name) else return false
  if not closure.is_reopened {
    @closures.put(name, Closure { ..closure, is_reopened: true })
  }

  true
}
