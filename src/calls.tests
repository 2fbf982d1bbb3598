fn leg(agent: Name, from_minute: Int, to_minute: Int) -> Leg {
  at = Moment.epoch()
  Leg { agent, team: "red", started_at: at + from_minute * 1m, ended_at: at + to_minute * 1m }
}

fn call_with(first_leg: Leg, transfers: [Leg]) -> Call {
  var posted = Posted { first_leg }
  for number, next in transfers { posted.put_transfer(Transfer { id: "t{number}", leg: next }) }
  posted.call("c1") else panic("it has a first leg")
}

test "a call ends with whoever was on it last, in whatever order its transfers arrive" {
  (bo, cy) = (leg("bo", 4, 9), leg("cy", 10, 12))
  call = call_with(leg("ann", 0, 5), if each(true, false) { [bo, cy] } else { [cy, bo] })
  expect call.legs.map(leg => leg.agent) == ["ann", "bo", "cy"]
  expect call.last_leg == cy and call.started_at == Moment.epoch()

  // Two agents were on in the fifth minute, and none in the tenth.
  expect call.handle_time() == 12m
}

test "an agent who consults another and comes back still answers for the call" {
  expect call_with(leg("ann", 0, 9), [leg("bo", 2, 4)]).last_leg.agent == "ann"
}

test "if two agents stay to the end, the one who joined later answers for the call" {
  (later, earlier) = each(("cy", "bo"), ("bo", "cy"))
  expect call_with(leg("ann", 0, 9), [leg(later, 5, 9), leg(earlier, 2, 9)]).last_leg.agent == later
}

test "a transfer joins after the first agent, even if its clock says otherwise" {
  expect call_with(leg("cy", 1, 9), [leg("bo", each(0, 1), 9)]).last_leg.agent == "bo"
}

test "transfers that are set aside are listed as they began, and then by id" {
  transfers = [
    Transfer { id: "t3", leg: leg("bo", -1441, -1430) },
    Transfer { id: "t4", leg: leg("bo", 5, 5) },
    Transfer { id: "t1", leg: leg("cy", 1441, 1450) },
    Transfer { id: "t2", leg: leg("bo", 1441, 1445) },
  ]

  arrived = if each(true, false) { transfers.reversed() } else { copy transfers[..] }
  expect Posted { first_leg: leg("ann", 0, 5), transfers: arrived }.set_aside() == transfers
}

test "a transfer isn't a call by itself" {
  expect Posted { transfers: [Transfer { id: "t1", leg: leg("bo", 0, 1) }] }.call("c1") is none
}
