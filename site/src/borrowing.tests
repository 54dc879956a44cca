import random
import ./agent { Agent }
import ./erlang { CallCount, Calls }
import ./fixtures { mail, maps, morning, morning_shift, replanned_desk }
import ./line { Line }
import ./outlook { estimates }
import ./sample { sample_desk }

const chat = 9

fn label(offer: Offer) -> Text {
  "{offer.agent.name} {offer.loan.line} {offer.loan.span.label()}"
}

fn listed(desk: Desk) -> List<Offer> { find_risks(desk).filter_map(risk => find_offer(desk, risk)) }

fn line_with(id: Int, from: Int, to: Int) -> Line {
  calls: List<Calls> = List.filled_by(96, slot => if from <= slot < to { 1 } else { 0 })
  Line { id, name: "Line", call_seconds: 300, target_seconds: 180, calls }
}

// Nobody answers Mail from 09:00 to 10:00, or Chat for the hour from `chat_opens`. Maps has no
// calls, and its one agent knows both.
fn one_helper(chat_opens: Int) -> Desk {
  var desk = Desk()
  desk.put_line(line_with(mail, 36, 40))
  desk.put_line(line_with(chat, chat_opens, chat_opens + 4))
  desk.put_line(line_with(maps, 0, 0))
  shift = morning_shift([])
  desk.put_agent(Agent { id: 14, name: "Di", home: maps, shift, also_knows: [mail, chat] })
  desk
}

test "an agent who is offered twice keeps both loans" {
  done = borrow_all(one_helper(40))
  expect done.taken.map(label) == ["Di 7 09:00–10:00", "Di 9 10:00–11:00"] and done.passed_over == 0
  expect done.desk.agents[0].loans == done.taken.map(offer => offer.loan)
}

test "an offer whose agent is already lent for part of it leaves the rest for the next press" {
  done = borrow_all(one_helper(39))
  expect done.taken.map(label) == ["Di 7 09:00–10:00"] and done.passed_over == 1
  expect borrow_all(done.desk).taken.map(label) == ["Di 9 10:00–10:45"]
}

test "nobody else stands in for an offer that's passed over" {
  var desk = one_helper(36)
  desk.put_agent(Agent { ..desk.agents[0], id: 15, name: "Ed" })
  done = borrow_all(desk)
  expect done.taken.map(label) == ["Di 7 09:00–10:00"] and done.passed_over == 1
  expect listed(done.desk).map(label) == ["Ed 9 09:00–10:00"]
}

// Backup has four on the phones at 12:30, and needs three.
test "a line that can spare only one of the two who are offered lends the higher" {
  expect listed(sample_desk())[..2].map(label)
    == ["Priya Nair 1 12:30–12:45", "Tove Berg 2 12:30–12:45"]
  done = borrow_all(sample_desk())
  expect done.taken.map(offer => "{offer.agent.name}")
    == ["Priya Nair", "Ines Moreau", "Ines Moreau"]
  expect done.passed_over == 1
}

test "with no offers, nothing changes" { expect borrow_all(Desk()) == Borrowing { desk: Desk() } }

// A drawn desk with a third, quieter line, whose agents know the other two. Its offers often clash.
fn tangled_desk(seed: u32) -> Desk {
  var dice = random.new(seed +% 2), desk = replanned_desk(seed)
  calls: List<Calls> =
    List.filled_by(96, slot => CallCount(if morning.has(slot) { dice.below(4) } else { 0 }))
  desk.put_line(Line { id: chat, name: "Chat", call_seconds: 300, target_seconds: 120, calls })
  for id, name in ["Flo", "Gus", "Hal"][..2 + dice.below(2)] {
    also_knows = [mail, maps].filter(_ => dice.below(3) > 0)
    desk.put_agent(Agent { id, name, home: chat, shift: morning_shift([]), also_knows })
  }

  desk
}

// Tries each listed offer, and takes it back if the board then shows the agent's own line short.
fn slow_model(desk: Desk) -> (Desk, List<Text>) {
  var kept = copy desk, labels = List<Text>()
  for offer in listed(desk) {
    agent = kept.agents.first_where(it => it.id == offer.agent.id) else panic("nobody leaves")
    span = offer.loan.span
    if agent.loans.any(loan => loan.span.overlaps(span)) { continue }
    var tried = copy kept
    tried.put_agent(Agent { ..agent, loans: agent.loans + [offer.loan] })
    slots = estimates(tried, tried.line_index(agent.home))
    if slots[span.from..span.to].any(slot => slot.status() != :fine) { continue }
    kept = tried
    labels.push(label(offer))
  }

  (kept, labels)
}

test "it matches trying each listed offer on the board" (seed: u32) {
  desk = tangled_desk(seed)
  done = borrow_all(desk)
  expect (done.desk, done.taken.map(label)) == slow_model(desk)
  expect done.taken.size + done.passed_over == listed(desk).size
}

test "the drawn desks have offers that clash, and offers that don't" {
  presses = List.filled_by(20, seed => borrow_all(tangled_desk(u32(seed))))
  expect presses.count(done => done.passed_over > 0) >= 5
  expect presses.count(done => done.passed_over == 0 and done.taken.size > 1) >= 2
}
