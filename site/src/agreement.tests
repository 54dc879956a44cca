// No claim says what a view draws. So these read the page back, on drawn desks, and compare its
// parts only with each other.
import test_tabs { BrowserTab, css }
import ./clock { Span, at }
import ./fixtures { drawn_desk, mail, maps, morning }
import ./page_helpers { figures, open_desk }

with test_tabs

// A desk takes seconds in Chromium, so these were picked. Both lines have overloads and long waits,
// Di can be borrowed, and her first break has starts that are marked and starts that aren't.
const seeds: List<u32> = [14, 122, 189]

fn is_drawn(tab: BrowserTab, status: Str, line: Int, slot: Int) -> Bool {
  tab.count(css("#wait-{line}-{slot}.is-{status}")) == 1
}

// The runs of bars that have a status, as the list of risks should name them.
fn drawn_periods(tab: BrowserTab, status: Str) -> List<Text> {
  var periods = List<Text>()
  for from in morning.from..morning.to {
    for (line, name) in [(mail, "Mail"), (maps, "Maps")] {
      if is_drawn(tab, status, line, from - 1) { continue }
      var to: Int = from
      while is_drawn(tab, status, line, to) { to += 1 }
      if Span.between(from, to) is some(span) { periods.push("{span.label()} {name}") }
    }
  }

  periods
}

test "the figures and the periods at risk agree with the bars" {
  tab = open_desk(drawn_desk(seeds[each(0..seeds.size)]))
  (overloaded, late) = (tab.count(css(".column.is-overloaded")), tab.count(css(".column.is-late")))
  expect figures(tab)[2..] == ["{overloaded}", "{late}"]
  expect figures(tab)[..2].all(wait => (wait == "Overloaded") == (overloaded > 0))

  overloads = drawn_periods(tab, "overloaded")
  expect tab.texts(css(".risk .plain")) == overloads + drawn_periods(tab, "late")
  for i, words in tab.texts(css(".risk p")) {
    expect words.starts_with("Overloaded") == (i < overloads.size)
  }
}

test "a start is marked just when its bars are overloaded once it's clicked" {
  set_time_limit(120s)
  desk = drawn_desk(seeds[each(0..seeds.size)])
  tab = open_desk(desk)
  dis_break = css("#piece-3-0, #unplaced-3-0")
  tab.click(dis_break)

  var marks = List<Bool>()
  for start in morning.from..morning.to {
    if tab.count(css("#start-{start}")) == 0 { continue }
    is_marked = tab.texts(css("#start-{start}.shade-overloaded")) == ["!"]
    tab.click(css("#start-{start}"))
    slots = List.filled_by(desk.agents[3].shift.breaks[0].length, i => start + i)
    expect is_marked == slots.any(slot => is_drawn(tab, "overloaded", dis_line(slot), slot))
    marks.push(is_marked)
    tab.click(dis_break)
  }

  expect marks.has(true) and marks.has(false)
}

fn dis_line(slot: Int) -> Int {
  if at(10) <= slot < at(11) { mail } else { maps }
}

test "taking every offer to borrow Di puts no bar of her own line in trouble" {
  tab = open_desk(drawn_desk(seeds[each(0..seeds.size)]))
  fine_bars = css("#line-{maps} .column.is-fine")
  fine_at_first = tab.count(fine_bars)
  while tab.texts(css(".risk")).find_where(it => it.contains("Borrow Di")) is some(row) {
    tab.click(css(".risk:nth-child({row + 1}) .link"))
    expect tab.count(fine_bars) == fine_at_first
  }

  expect tab.count(css(".track .on-loan")) > 1
}
