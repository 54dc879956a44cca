import ./alternatives { for_break }
import ./borrowing { borrow_all }
import ./fixtures { replanned_desk }

// What everyone did before Now, and how many were on each line.
fn history(desk: Desk) -> List<Text> {
  List.filled_by(desk.time_now(), slot => {
    duties = desk.agents.map(agent => duty_at(agent, slot).label(desk))
    (duties + desk.headcounts(slot).map(count => "{count}")).join(" ")
  })
}

test "nothing that the board offers changes the past, or uses someone's time off" (seed: u32) {
  desk = replanned_desk(seed)
  past = history(desk)
  expect history(suggest_breaks(desk)) == past
  expect history(borrow_all(desk).desk) == past
  for risk in find_risks(desk) {
    offer = find_offer(desk, risk) else continue
    expect history(offer.applied_to(desk)) == past
    expect not (offer.agent.shift.time_off is some(off) and off.overlaps(offer.loan.span))
  }

  for agent in 0..desk.agents.size {
    held = BreakRef { agent, item: Int(seed % 2) }
    days = for_break(desk, held).map(option => some(option.shift)) + [held.day_with(desk, none)]
    for day in days {
      expect history(desk.with_shift(agent, day else continue)) == past
    }
  }
}
