import time { Date }
import server/saved_state
import ../messages { Reply, bare }
import ./state { new_state }

fn june(day: Int) -> Date? { Date.of(2027, 6, day) }

fn begin(edit state: State, edit tx: Tx, name: MoveName, plan: Plan) {
  expect state.begin(edit tx, name, plan) is not none
}

fn all_reply(edit state: State, edit tx: Tx, move: MoveName, reply: Reply) {
  for vendor in Vendor.all {
    hear_and_call_off(edit state, edit tx, Errand { move, vendor }, bare(reply))
  }
}

const reservation = Plan { wedding: "lee", from: none, to: june(12) }
const cancellation = Plan { wedding: "lee", from: june(19), to: none }
const date_change = Plan { wedding: "lee", from: june(12), to: june(19) }

test "a commit calls off the opposite requests for its own wedding, and no others" {
  (winner, rival) = each((reservation, cancellation), (cancellation, reservation))
  others = [winner, date_change, Plan { ..rival, wedding: "kim" }]
  var state = new_state(), tx = saved_state.fake_tx("", Moment.epoch())
  begin(edit state, edit tx, "earlier", rival)
  begin(edit state, edit tx, "winner", winner)
  begin(edit state, edit tx, "later", rival)
  for i, plan in others { begin(edit state, edit tx, "other-{i}", plan) }

  all_reply(edit state, edit tx, "winner", :yes)
  for name in ["earlier", "later"] {
    expect state.move(name).decision == :abort(:refused(:band, :already_moving))
  }

  // One that's asked for after the decision is new, and may go ahead.
  begin(edit state, edit tx, "new", rival)
  all_reply(edit state, edit tx, "winner", :committed)
  for name in ["other-0", "other-1", "other-2", "new"] { expect state.move(name).decision is none }
}

test "an abort calls nothing else off, and nor does a change of date" {
  (plan, reply) = each((cancellation, Reply.yes_not_booked), (date_change, Reply.yes))
  var state = new_state(), tx = saved_state.fake_tx("", Moment.epoch())
  begin(edit state, edit tx, "decided", plan)
  begin(edit state, edit tx, "other", each(reservation, cancellation, date_change))
  all_reply(edit state, edit tx, "decided", reply)
  expect state.move("decided").decision is not none
  expect state.move("other").decision is none
}
