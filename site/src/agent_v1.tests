import json
import ./desk { Desk }
import ./fixtures { as_version_1, mail, maps, morning_shift, saved_with_loans }

// The loans that are kept for someone who is on Maps from slot 36 to slot 48.
fn kept(loans: [(Int, Time, Time)]) -> List<(Int, Time, Time)> {
  saved = AgentV1 {
    id: 1,
    name: "Di",
    home: maps,
    shift: morning_shift([]),
    also_knows: [mail, maps, 9],
    loans: loans.map(((line, from, to)) => Loan { line, span: Span { from, to } }),
  }

  saved.upgraded().loans.map(loan => (loan.line, loan.span.from, loan.span.to))
}

test kept {
  [(mail, 44, 47), (mail, 44, 47)] => [(mail, 44, 47)]
  [(9, 40, 42), (mail, 38, 44)]    => [(mail, 38, 40), (9, 40, 42), (mail, 42, 44)]
  [(mail, 0, 96)]                  => [(mail, 36, 48)]
  [(mail, 48, 52)]                 => []
  [(maps, 40, 42), (mail, 40, 44)] => [(mail, 42, 44)]
}

test "an old plan whose loans are sound is read as it was" {
  saved = saved_with_loans([(mail, 36, 40), (mail, 40, 42), (mail, 47, 48)])
  expect as_version_1(saved) != saved
  expect json.encode(json.decode<Desk>(as_version_1(saved))) == saved
}
