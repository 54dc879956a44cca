// What the page says after Suggest breaks, of those whom no day fits.
import test_tabs { BrowserTab, css, open_tab }
import ./fixtures { give_rest_of_day_off }

with test_tabs

// It starts with no toasts, and gives the warnings that aren't about a lunch.
fn advice_after_suggesting(tab: BrowserTab) -> List<Text> {
  tab.reload()
  tab.click("Suggest breaks")
  warnings = tab.texts(css("[data-kind=warning]")).map(text => text.replace(" ×", ""))
  warnings.filter(text => not text.starts_with("Lunch is now"))
}

test "the advice suits someone whose long stretch is over, and who then goes home" {
  set_time_limit(120s)
  tab = open_tab("/")
  for target in ["Amara Okafor", "Remove break 1", "Save"] { tab.click(target) }
  tab.type("Now", "13:00")
  expect advice_after_suggesting(tab)
    == ["Amara Okafor has already worked too long a stretch, so gets no more suggestions today."]

  for target in ["Amara Okafor", "Add a break", "Save"] { tab.click(target) }
  give_rest_of_day_off(tab, "Amara Okafor")
  expect advice_after_suggesting(tab)
    == ["Amara Okafor has no time left for a break. You can remove it in their form."]
}

test "someone with too few rests is told to add one" {
  tab = open_tab("/")
  for target in ["Amara Okafor", "Remove break 3", "Remove break 1", "Save"] { tab.click(target) }
  expect advice_after_suggesting(tab)
    == ["No day fits the rules for Amara Okafor. Try adding a rest, or unpinning a break."]
}
