import json
import ./clock { at }
import ./desk { Desk }
import ./fixtures { rush_desk, short_rush }
import ./outlook { Summary, summarize }

test "a plan that was saved with whole calls has the same calls and figures" {
  calls = "0,".repeat(36) + "1,".repeat(12) + "3,".repeat(8) + "1,".repeat(12) + "0,".repeat(27)
  saved = `{"lines":[{"id":7,"name":"Mail","call_seconds":300,"target_seconds":60,"calls":[`
    + calls
    + `0]}],"agents":[{"stet_version":2,"id":11,"name":"Ann","home":7,"shift":{"hours":`
    + `{"from":36,"to":68},"breaks":[{"kind":"lunch","length":4,"start":44,"is_pinned":true}]},`
    + `"also_knows":[],"loans":[]},{"stet_version":2,"id":12,"name":"Bob","home":7,"shift":`
    + `{"hours":{"from":36,"to":68},"breaks":[]},"also_knows":[],"loans":[]}],"rules":`
    + `{"longest_stretch":32,"shortest_stretch":4,"lunch_margin":12},"volume":100}`

  desk = json.decode<Desk>(saved)
  expect desk == rush_desk(short_rush, at(11), is_pinned: true)
  expect summarize(desk) == Summary {
    average: :average(66_072),
    worst: :average(150_000),
    late_slots: 12,
    overloaded_slots: 0,
  }
}
