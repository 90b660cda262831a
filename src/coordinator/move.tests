import ../messages { Reply, bare }
import ../terms { Receipt }

const began = Moment.epoch()
const plan_words = "lee 2027-06-12 2027-06-19"

fn move_after(replies: [(Vendor, Reply)]) -> Move {
  plan = Plan.parse("lee", "2027-06-12", "2027-06-19") else panic("that's a plan")
  var move = Move.new("t1", plan, began)
  for (vendor, reply) in replies { move.hear(vendor, bare(reply), began) }
  move
}

test "a move commits once all three have agreed, and is over once all three have confirmed" {
  var move = move_after([(:band, :yes), (:band, :yes), (:venue, :yes)])
  expect move.status_line() == "PREPARING {plan_words} awaiting=caterer"
  expect move.order_for(:caterer) == :prepare(move.plan)

  move.hear(:caterer, bare(:yes), began)
  expect move.order_for(:band) == :commit
  for vendor in [Vendor.venue, :venue, :caterer] { move.hear(vendor, bare(:committed), began) }
  expect move.status_line() == "COMMITTING {plan_words} awaiting=band"

  move.hear(:band, bare(:committed), began)
  expect move.status_line() == "COMMITTED {plan_words}"
}

test "the first refusal aborts a move, and even a vendor that hasn't answered is told" {
  var move = move_after([(:band, :no(:date_held)), (:venue, :no(:date_booked))])
  expect move.status_line()
    == "ABORTING {plan_words} cause=band:date_held awaiting=venue,caterer,band"
  expect move.order_for(:caterer) == :abort

  for vendor in Vendor.all { move.hear(vendor, bare(:aborted), began) }
  expect move.status_line() == "ABORTED {plan_words} cause=band:date_held"
}

test "vendors have 30 seconds to agree" {
  var move = move_after([(:venue, :yes)])
  move.hear(:caterer, bare(:yes), began + 29_999ms)
  expect move.stage() == :preparing

  move.hear(:band, bare(:yes), began + 30s)
  expect move.status_line() == "ABORTING {plan_words} cause=band:silent awaiting=venue,caterer,band"
}

test "once a move is decided, only a reply that confirms the decision counts" {
  var move = move_after([(:venue, :yes), (:caterer, :yes), (:band, :yes)])
  decided = copy move
  move.hear(:band, bare(each(Reply.yes, :no(:aborted), :aborted, :conflict)), began + 1h)
  expect move == decided
}

test "a cancellation that all three agree to commits unless none has the wedding on its date" {
  plan = Plan.parse_cancellation("lee", "2027-06-12") else panic("that's a plan")
  replies = Vendor.all.map(_ => each(Reply.yes, :yes_not_booked))
  var move = Move.new("t1", plan, began)
  for i, vendor in Vendor.all {
    expect move.stage() == :preparing
    for _ in 0..2 { move.hear(vendor, bare(replies[i]), began) }
  }

  expect move.status_line()
    == if replies.has(:yes) {
      "COMMITTING lee 2027-06-12 none awaiting=venue,caterer,band"
    } else {
      "ABORTING lee 2027-06-12 none cause=not_booked awaiting=venue,caterer,band"
    }
}

test "a cancellation blames a vendor's refusal or silence, and not the others' lack of the date" {
  plan = Plan.parse_cancellation("lee", "2027-06-12") else panic("that's a plan")
  (reply, delay, cause) = each(
    (Reply.no(:already_moving), 1s, "band:already_moving"),
    (Reply.yes_not_booked, 30s, "band:silent"),
  )

  var move = Move.new("t1", plan, began)
  for vendor in [Vendor.venue, :caterer] { move.hear(vendor, bare(:yes_not_booked), began) }
  move.hear(:band, bare(reply), began + delay)
  expect move.status_line().contains(" cause={cause} ")
}

test "the first yes's receipt is kept until its vendor has finished" {
  var move = move_after([])
  for receipt in [Receipt("first"), "second"] {
    move.hear(:band, Response { reply: :yes, receipt }, began)
  }

  move.hear(:venue, bare(:no(:date_held)), began)
  move.hear(:caterer, Response { reply: :yes, receipt: "too-late" }, began)
  expect Vendor.all.map(vendor => move.counted_yes(vendor))
    == [none, none, some(Yes { receipt: "first" })]

  move.hear(:band, bare(:aborted), began)
  expect move.receipts.is_empty()
}
