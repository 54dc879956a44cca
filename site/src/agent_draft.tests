import ./sample { sample_desk }

const flo = AgentDraft { name: " Flo ", home: 1, also_knows: [2, 3] }

fn lent(loans: [(Int, Time, Time)]) -> Agent {
  drafts = loans.map(((line, from, to)) => LoanDraft { line, from, to })
  AgentDraft { ..flo, loans: drafts }.finish(9, 0)
}

fn off(from: Time, to: Time) -> Agent {
  var draft = flo
  draft.set_time_off(from, to)
  draft.finish(9, 0)
}

test "a form that isn't changed gives back the same agent" {
  for agent in sample_desk().agents + [lent([(2, 40, 44), (3, 44, 48)]), off(40, 44)] {
    expect AgentDraft.of(agent).finish(99, 0) == agent
  }
}

expect flo.finish(9, 0).name == "Flo" and flo.finish(9, 0).id == 9
expect AgentDraft { ..flo, home: 2 }.finish(9, 0).also_knows == [3]
expect AgentDraft { ..flo, name: " " }.finish(9, 0) fails Mistake.no_name
expect AgentDraft { ..flo, to: at(9) }.finish(9, 0) fails Mistake.backward_shift
expect AgentDraft { ..flo, to: at(10) }.finish(9, 0) fails Mistake.too_many_breaks
expect lent([(2, 44, 40)]) fails Mistake.loan_outside
expect lent([(2, 35, 40)]) fails Mistake.loan_outside
expect lent([(4, 40, 44)]) fails Mistake.loan_unknown
expect lent([(2, 40, 44), (3, 43, 48)]) fails Mistake.loans_overlap
expect off(36, 68).shift.is_all_off()
expect off(35, 40) fails Mistake.time_off_outside
expect off(64, 69) fails Mistake.time_off_outside
expect off(40, 40) fails Mistake.time_off_outside
expect flo.rest_of_day(0)?.label() == "09:00–17:00"
expect flo.rest_of_day(67)?.label() == "16:45–17:00"
expect flo.rest_of_day(68) is none
