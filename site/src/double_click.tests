// Wherever a click takes a row away and the next one slides under the pointer, a double click has
// to do just what one click does.
import test_tabs { css }
import ./agent { Agent, Loan }
import ./clock { Span }
import ./desk { Desk }
import ./fixtures { mail, morning_shift, small_desk }
import ./line { Line }
import ./page_helpers { open_desk }
import ./shift { Break }

with test_tabs

// Di has two breaks and two loans, she can be borrowed twice, and the first two lines are unused.
fn desk_with_pairs() -> Desk {
  var desk = Desk()
  for id in [1, 2] {
    desk.put_line(Line {
      ..small_desk().lines[0],
      id,
      name: "Idle {id}",
      calls: List.filled(96, 0),
    })
  }

  for line in small_desk().lines { desk.put_line(line) }
  for agent in small_desk().agents { desk.put_agent(agent) }
  desk.put_agent(Agent {
    ..desk.agents[3],
    shift: morning_shift(List.filled(2, Break { kind: :coffee, length: 1 })),
    loans: [36, 38].map(from => Loan { line: mail, span: Span { from, to: from + 1 } }),
  })

  desk
}

fn screen_after(way_there: [Str], target: Str, is_double: Bool) -> Text {
  tab = open_desk(desk_with_pairs())
  tab.resize(1200, 480)
  for step in way_there { tab.click(step) }
  if is_double { tab.double_click(target) } else { tab.click(target) }
  screen = tab.screen()
  tab.close()
  screen
}

fn acts_once(way_there: [Str], target: Str) -> Bool {
  screen_after(way_there, target, true) == screen_after(way_there, target, false)
}

test "a double click removes one break, or one loan" {
  expect acts_once(["Team", "Edit Di"], each("Remove break 1", "Remove cover 1"))
}

test "a double click removes a break, and not the lunch that slides under the pointer" {
  tab = open_desk(small_desk())
  tab.click("Team")
  tab.resize(1200, 480)
  tab.click("Add an agent")
  tab.double_click("Remove break 1")
  expect tab.value("Kind of break 1") == "lunch" and tab.value("Kind of break 2") == "coffee"
}

test "a double click removes one agent" { expect acts_once(["Team"], "Remove Ann") }

test "a double click removes one line" { expect acts_once(["Calls"], "Remove the line") }

test "a double click takes one offer" { expect acts_once([], css(".risk:first-child .link")) }

test "a double click on Borrow all is one press" { expect acts_once([], "Borrow all") }
