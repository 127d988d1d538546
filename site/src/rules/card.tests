import ./clock { Span }
import ./fixtures { add, drawn_plan }

type Stints = List<Span> where it.size <= 4
type Squad = List<Stints> where it.size <= 9

// Does what the card says, starting with those who were on the floor just before its first line.
fn expect_card_leads_to_plan(plan: Plan, from: Minute) {
  card = calls(plan, from)
  var floor = if from == 0 { card[0].floor } else { plan.lineup(from - 1) }
  for minute in from..game_minutes {
    for swap in card.filter(call => call.minute == minute).flat_map(call => call.swaps) {
      if swap.leaving is some(player) {
        _ = floor.remove(floor.find(player) else panic("they weren't on"))
      }

      if swap.entering is some(player) { floor.push(player) }
    }

    expect floor.sorted() == plan.lineup(minute)
  }
}

test "following the card's swaps puts the planned players on the floor" (
  squad: Squad,
  from: Minute,
) {
  var plan = Plan()
  for stints in squad {
    add(edit plan, stints.map(span => (Int(span.start), Int(span.end))))
  }

  expect_card_leads_to_plan(plan, from)
}

test "the card's first line takes off a player who has just been marked out" (
  seed: u32,
  from: Minute,
) {
  if from == 0 { return }
  var plan = drawn_plan(seed)
  player = plan.lineup(from - 1).first() else return
  plan.rule_out(player, from)
  expect calls(plan, from)[0].swaps.count(swap => swap.leaving == player) == 1
  expect_card_leads_to_plan(plan, from)
}
