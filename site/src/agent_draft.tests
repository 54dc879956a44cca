import ./sample { sample_desk }

const flo = AgentDraft { name: " Flo ", home: 1, also_knows: [2, 3] }

fn lent(loans: [(Int, Time, Time)]) -> Agent {
  drafts = loans.map(((line, from, to)) => LoanDraft { line, from, to })
  AgentDraft { ..flo, loans: drafts }.finish(9)
}

test "a form that isn't changed gives back the same agent" {
  for agent in sample_desk().agents + [lent([(2, 40, 44), (3, 44, 48)])] {
    expect AgentDraft.of(agent).finish(99) == agent
  }
}

expect flo.finish(9).name == "Flo" and flo.finish(9).id == 9
expect AgentDraft { ..flo, home: 2 }.finish(9).also_knows == [3]
expect AgentDraft { ..flo, name: " " }.finish(9) fails Mistake.no_name
expect AgentDraft { ..flo, to: at(9) }.finish(9) fails Mistake.backward_shift
expect AgentDraft { ..flo, to: at(10) }.finish(9) fails Mistake.too_many_breaks
expect lent([(2, 44, 40)]) fails Mistake.loan_outside
expect lent([(2, 35, 40)]) fails Mistake.loan_outside
expect lent([(4, 40, 44)]) fails Mistake.loan_unknown
expect lent([(2, 40, 44), (3, 43, 48)]) fails Mistake.loans_overlap
