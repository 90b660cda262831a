import server/jobs { Queue }
import ../messages { Reply, bare }
import ./errand { Errands, Lane, lane_key }

// For the tests of other modules, which can't build a State.
pub fn new_state() -> State { State {} }

fn lee_plan() -> Plan {
  Plan.parse("lee", "2027-06-12", "2027-06-19") else panic("that's a plan")
}

test "with a thousand moves under way, a new one waits until one of them is over" {
  var state = State {}, tx = saved_state.fake_tx("", Moment.epoch())
  for i in 0..1_000 { expect state.begin(edit tx, "m{i}", lee_plan()) is not none }
  expect state.begin(edit tx, "late", lee_plan()) is none
  expect state.begin(edit tx, "m0", lee_plan()) == state.move("m0")

  state.hear(edit tx, Errand { move: "m0", vendor: :band }, bare(:no(:date_booked)))
  expect state.begin(edit tx, "late", lee_plan()) is none

  for vendor in Vendor.all {
    state.hear(edit tx, Errand { move: "m0", vendor }, bare(:aborted))
  }

  expect state.begin(edit tx, "late", lee_plan()) is not none
}

test "a decision can't be taken back, and a move can't be forgotten" {
  var before = State {}, tx = saved_state.fake_tx("", Moment.epoch())
  undecided = before.begin(edit tx, "m1", lee_plan()) else panic("there's room")
  before.hear(edit tx, Errand { move: "m1", vendor: :band }, bare(:no(:date_booked)))

  var after = copy before
  if each(true, false) { after.moves.put("m1", undecided) } else { after.moves.remove("m1") }
  saved_state.run_rules(before, after, edit tx)
  expect tx.broken_rule is not none
}

test "a vendor's answer can't be forgotten, and a deadline can't be put off" {
  var state = State {}, tx = saved_state.fake_tx("", Moment.epoch())
  errand = Errand { move: "m1", vendor: each(Vendor.all) }
  begun = state.begin(edit tx, "m1", lee_plan()) else panic("there's room")
  expect not may_become(begun, Move.new(begun.ticket, begun.plan, tx.now + 1s))

  for reply in [Reply.yes, :yes_not_booked, :no(:date_held), :aborted] {
    earlier = copy state.move("m1")
    state.hear(edit tx, errand, bare(reply))
    expect may_become(earlier, state.move("m1"))
    expect not may_become(state.move("m1"), earlier)
  }
}

test "a reply counts only for its own move and vendor, even if two moves have one plan" {
  var state = State {}, tx = saved_state.fake_tx("", Moment.epoch())
  for name in ["m1", "m2"] { _ = state.begin(edit tx, name, lee_plan()) }
  state.hear(edit tx, Errand { move: "m1", vendor: :venue }, bare(:yes))
  state.hear(edit tx, Errand { move: "m2", vendor: :band }, bare(:yes))
  expect state.move("m1").agreed == [:venue]
  expect state.move("m2").agreed == [:band]
  expect state.move("m1").ticket != state.move("m2").ticket
}

test "a move gives each vendor an errand when it begins, and another when it's decided" {
  var state = State {}, tx = saved_state.fake_tx("", Moment.epoch())
  for _ in 0..2 { _ = state.begin(edit tx, "m1", lee_plan()) }
  expect Vendor.all.all(vendor => Errands {}.count_for(tx, lane_key(vendor, :prepare)) == 1)

  reply = each(Reply.yes, :no(:date_held))
  for vendor in Vendor.all {
    state.hear(edit tx, Errand { move: "m1", vendor }, bare(reply))
  }

  expect Vendor.all.all(
    vendor => Lane.all.map(lane => Errands {}.count_for(tx, lane_key(vendor, lane))) == [1, 1, 0, 0]
  )
}
