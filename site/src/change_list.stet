// What Suggest breaks moved once the day had started, or whom Borrow all lent, so that the lead can
// tell those agents.
import ./clock { Time, time_label }
import ./offer { Offer }
import ./plan
import ./report { Move }

pub type Changes = moves(List<Move>) | loans(List<Offer>)

var latest: Changes? = none
live since_shown = plan.watch()

// Any later change to the plan could make the list untrue.
live shown: Changes? = if @since_shown.has_changed { none } else { @latest }

pub fn show(made: Changes) {
  @latest = made
  @since_shown.restart()
}

pub view ChangeList() {
  match @shown {
    some(:moves(moved)) => <MovedBreaks moved={moved}/>
    some(:loans(taken)) => <LoansMade taken={taken}/>
    none => {}
  }
}

view MovedBreaks(moved: [Move]) {
  <section class="changes" aria-label="Suggested moves">
    <h2>"Suggest breaks moved"</h2>
    <ul>
      for i, move in moved key i {
        <li>
          <strong>{move.name}</strong>
          ": {move.kind.label}, {start_label(move.from)} → {start_label(move.to)}"
        </li>
      }
    </ul>
  </section>
}

fn start_label(start: Time?) -> Text { time_label(start else return "not placed") }

view LoansMade(taken: [Offer]) {
  <section class="changes" id="loans-made" tabindex="-1" aria-label="Loans made">
    <h2>"{Int(taken.size).with_noun("loan", "loans")} made"</h2>
    <ul>
      for i, offer in taken key i {
        <li>
          <strong>{offer.agent.name}</strong>
          " to {plan.current.line_name(offer.loan.line)} for {offer.loan.span.label()}"
        </li>
      }
    </ul>
  </section>
}
