import ./fixtures { add, drawn_plan, four_regulars, stints }
import ./models { after_drag, targets_in }

// Players 4, 5 and 6 take turns in the fifth place.
fn relay() -> Plan {
  var plan = four_regulars()
  for stint in [(0, 10), (10, 12), (12, 40)] { add(edit plan, [stint]) }
  plan
}

const first_handover = Target.edge(Edge { player: 4, side: :end, time: 10 })

fn after_presses(plan: Plan, target: Target, presses: [Int]) -> Plan {
  var so_far: Nudged? = none
  for minutes in presses {
    next = nudge(so_far?.plan else plan, so_far?.target else target, minutes, so_far) else continue
    so_far = next
  }

  so_far?.plan else plan
}

test "pressing back again restores a substitute's stint that was used up" {
  expect stints(after_presses(relay(), first_handover, [1, 1]).rows[5]).is_empty()
  expect after_presses(relay(), first_handover, [1, 1, -1, -1]) == relay()
}

test "once a substitute's stint is used up, only a new drag goes on with the next substitute" {
  stopped = after_presses(relay(), first_handover, [1, 1, 1])
  expect stints(stopped.rows[4]) == [(0, 12)] and stints(stopped.rows[6]) == [(12, 40)]
  plan = after_presses(stopped, :edge(Edge { player: 4, side: :end, time: 12 }), [1])
  expect stints(plan.rows[4]) == [(0, 13)] and stints(plan.rows[6]) == [(13, 40)]
}

test "a change that's made between two presses is kept" {
  first = nudge(relay(), first_handover, -1, none) else panic("it can move")
  var plan = copy first.plan
  plan.rule_out(0, 30)
  second = nudge(plan, first.target, -1, first) else panic("it can move")
  expect stints(second.plan.rows[4]) == [(0, 8)] and second.plan.rows[0] == plan.rows[0]
}

test "presses in either direction leave every edge and stint where one drag would" (
  seed: u32,
  presses: [Bool; 12],
) {
  set_time_limit(120s)
  plan = drawn_plan(seed)
  for target in targets_in(plan) {
    var so_far: Nudged? = none, minutes = 0
    for is_forward in presses {
      step = if is_forward { 1 } else { -1 }
      pressed = nudge(so_far?.plan else plan, so_far?.target else target, step, so_far)
      (expected, moved) = after_drag(plan, target, minutes + step) else {
        expect pressed is none
        continue
      }

      minutes += step
      next = pressed else panic("a drag could go this far")
      expect next.plan == expected and next.target == moved
      expect moved.is_in(expected) == targets_in(expected).has(moved)
      so_far = next
    }
  }
}
