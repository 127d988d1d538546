import ./clock { Span }
import ./fixtures { add }

type Stints = List<Span> where it.size <= 4
type Squad = List<Stints> where it.size <= 9

test "following the card's swaps puts the planned players on the floor" (
  squad: Squad,
  from: Minute,
) {
  var plan = Plan()
  for stints in squad {
    add(edit plan, stints.map(span => (Int(span.start), Int(span.end))))
  }

  card = calls(plan, from)
  var floor = copy card[0].floor
  for minute in from + 1..game_minutes {
    for swap in card.filter(call => call.minute == minute).flat_map(call => call.swaps) {
      if swap.leaving is some(player) {
        _ = floor.remove(floor.find(player) else panic("they weren't on"))
      }

      if swap.entering is some(player) { floor.push(player) }
    }

    expect floor.sorted() == plan.lineup(minute)
  }
}
