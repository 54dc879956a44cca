import test_tabs { BrowserTab, css, open_tab, role }
import ./agent { Agent }
import ./fixtures { mail, maps, small_desk }
import ./page_helpers { open_desk, staffing }

with test_tabs

fn open_team() -> BrowserTab {
  tab = open_desk(small_desk())
  tab.click("Team")
  tab
}

test "a new agent is listed, and counts on their line for their shift" {
  tab = open_team()
  tab.click("Add an agent")
  tab.click("Save")
  expect tab.is_visible("Give the agent a name.")
  tab.type("Name", "Flo")
  tab.type("Own line", "Maps")
  tab.type("Shift starts", "11:00")
  tab.click("Remove break 1")
  tab.click("Add training")
  tab.click("Save")
  expect tab.texts(css("tbody td"))[30..34]
    == ["Flo", "Maps", "11:00–17:00", "Lunch 45 min, Break 15 min, Training 1 h"]
  tab.click("Board")
  expect staffing(tab, maps) == "222222223333"
}

test "an agent can learn another line, and be put on it for a while" {
  tab = open_team()
  tab.click("Edit Ed")
  tab.type("Also knows", "mai")
  tab.click(css("[role=option]", text: "Mail"))
  tab.press("tab")
  tab.click("Add time on another line")
  tab.type("Start of cover 1", "11:30")
  tab.click("Save")
  tab.click("Board")
  expect staffing(tab, mail) == "333321333344" and staffing(tab, maps) == "222222222211"
}

test "a form that's abandoned changes nothing, and starts afresh" {
  tab = open_team()
  tab.click("Edit Ann")
  tab.type("Name", "Annie")
  tab.press("escape")
  expect tab.is_disabled("Undo")
  tab.click("Edit Ann")
  expect tab.value("Name") == "Ann"
}

test "an open form can't overwrite another tab's change" {
  tab = open_team()
  tab.click("Edit Cy")
  open_tab("/").click("Suggest breaks")
  expect tab.is_disabled("Save") and tab.has_text(role(:alert), "Another tab")
}

test "a removed agent stops counting, until Undo" {
  tab = open_team()
  tab.click("Remove Bob")
  tab.click("Board")
  expect staffing(tab, mail) == "222211222222"
  tab.click("Undo")
  expect staffing(tab, mail) == "333321333333"
}

test "agents can be saved in a plan whose file used the largest id" {
  var desk = small_desk()
  desk.put_agent(Agent { ..desk.agents[4], id: Int.max_value(), name: "Max" })
  tab = open_desk(desk)
  for target in ["Team", "Add an agent"] { tab.click(target) }
  tab.type("Name", "Flo")
  tab.click("Save")
  expect tab.is_visible("Edit Flo") and tab.is_visible("Edit Max")
}

test "the form stops offering breaks and training at eight" {
  tab = open_tab("/")
  tab.click("Amara Okafor")
  for _ in 0..5 {
    expect tab.is_visible("Add training")
    tab.click("Add a break")
  }

  expect not tab.is_visible("Add a break") and not tab.is_visible("Add training")
}

test "a shift may be as short as its breaks, and no shorter" {
  tab = open_tab("/")
  tab.click("Amara Okafor")
  tab.type("Shift ends", "09:00")
  tab.click("Save")
  expect tab.texts(role(:alert)) == ["The breaks and training add up to more than the shift."]
  tab.type("Shift ends", "09:15")
  tab.click("Save")
  expect tab.texts(css(".tray .piece")) == ["Break, 15 min", "Lunch, 45 min", "Break, 15 min"]
  expect tab.is_visible("Amara Okafor has 3 breaks to place on the board.")
}
