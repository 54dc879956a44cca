// Finds the best day for one agent, while everyone else's stays as it is.
//
// It walks through the shift a slot at a time. Two partial days that have taken the same breaks,
// and worked for as long since a rest, have the same choices ahead, so only the better is kept.
// The breaks that are fixed count as taken from the outset, and it walks through their slots
// as it does through time off.
import ./clock { Span, Time }
import ./comfort { lunch_give, stretch_awkwardness, timing_awkwardness }
import ./cost { Absences, Cost }
import ./desk { Desk, Rules }
import ./rank { Order, Rank }
import ./shift { Break, Shift }

// `taken` has a bit for each break.
data Progress { taken: Int = 0, worked: Int = 0 }

// A day as far as it has got. Its rank has only what its breaks add, since all days share the rest.
data Draft { strain: Int = 0, rank: Rank, starts: List<Time> }

// Only the days with the least strain are choices, so that comes before any step of the order.
fn Draft.order(self) -> (Int, Order) { (@strain, @rank.order()) }

// The shortest stretch doesn't give way, so missing it is a strain too.
fn Draft.end_stretch(edit self, rules: Rules, worked: Int) {
  missed = stretch_awkwardness(rules, worked)
  @strain += missed
  @rank.awkwardness += missed
}

// A place for the break at `index`, and what it adds to a day whatever came before it.
data Opening { index: Size, span: Span, cost: Cost, agents_left: Int, moves: Int }

type Drafts = Map<Progress, Draft>

// For each break, `must_follow` has the bits of those that have to be taken before it.
pub type Planner {
  shift: Shift,
  rules: Rules,
  now: Time?,
  pub readonly absences: Absences,
  must_follow: List<Int> = [],
}

// `shift` is the day that the lead gave the agent, so that moves are counted from there.
pub fn Planner.new(desk: Desk, agent: Size, shift: Shift) -> Planner {
  var planner = Planner { shift, rules: desk.rules, now: desk.now, absences: Absences(desk, agent) }
  planner.must_follow = List.filled_by(shift.breaks.size, index => planner.earlier_twins(index))
  planner
}

fn Planner.is_fixed(self, item: Break) -> Bool { @shift.is_fixed(item, @now else 0) }

fn Planner.are_twins(self, one: Break, other: Break) -> Bool {
  one.kind == other.kind
    and one.length == other.length
    and not one.is_pinned
    and not other.is_pinned
    and not @is_fixed(one)
    and not @is_fixed(other)
}

// Swapping twins gives the same day, so only their present order is tried.
fn Planner.earlier_twins(self, index: Size) -> Int {
  item = @shift.breaks[index]
  var bits = 0
  for i, other in @shift.breaks {
    if not @are_twins(item, other) { continue }
    if (other.start else 0, i) < (item.start else 0, index) { bits |= 1 << i }
  }

  bits
}

// A start for each break, or none if no arrangement keeps to the longest stretch.
pub fn Planner.best_starts(self) -> List<Time>? {
  hours = @shift.hours
  var reached = List.filled(hours.to + 1, Drafts())
  starts: List<Time> = @shift.breaks.map(item => item.start else hours.from)
  reached[hours.from][Progress { taken: @fixed_bits() }] = Draft { rank: Rank.blank(@now), starts }
  fixed = @shift.with_only(item => @is_fixed(item))

  for slot in hours.from..hours.to {
    is_resting = fixed.is_resting(slot)
    openings: List<Opening> = if fixed.is_on_phones(slot) { @openings_at(slot) } else { [] }
    for progress, draft in replace(edit reached[slot], Drafts()) {
      if is_resting {
        keep_better(
          edit reached[slot + 1],
          Progress { ..progress, worked: 0 },
          @rest(draft, progress, slot),
        )
      } else if progress.worked < @rules.longest_stretch {
        keep_better(
          edit reached[slot + 1],
          Progress { ..progress, worked: progress.worked + 1 },
          draft,
        )
      }

      for opening in openings {
        (index, span) = (opening.index, opening.span)
        if not @can_take(index, progress) { continue }
        keep_better(
          edit reached[span.to],
          @after(index, progress),
          @extend(draft, progress, opening),
        )
      }
    }
  }

  @with_twins_in_place(try @best_finished(reached[hours.to]))
}

fn Planner.fixed_bits(self) -> Int {
  var bits = 0
  for i, item in @shift.breaks {
    if @is_fixed(item) { bits |= 1 << i }
  }

  bits
}

fn keep_better(edit drafts: Drafts, progress: Progress, draft: Draft) {
  if drafts.get(progress) is some(known) and known.order() <= draft.order() { return }
  drafts[progress] = draft
}

fn Planner.openings_at(self, slot: Time) -> List<Opening> {
  var found = List<Opening>()
  for index, item in @shift.breaks {
    if slot + item.length > @shift.hours.to { continue }
    if item.pinned_start() is some(start) and start != slot { continue }
    if not @shift.is_open(item, slot, @now else 0) { continue }
    span = Span { from: slot, to: slot + item.length }
    (cost, agents_left) = (@absences.cost(span), @absences.agents_left(span))
    moves = if @was_start_of(item, slot) { 0 } else { 1 }
    found.push(Opening { index, span, cost, agents_left, moves })
  }

  found
}

fn Planner.can_take(self, index: Size, progress: Progress) -> Bool {
  item = @shift.breaks[index]
  if progress.taken & (1 << index) != 0 { return false }
  if @must_follow[index] & ~progress.taken != 0 { return false }
  item.kind.is_rest or progress.worked + item.length <= @rules.longest_stretch
}

fn Planner.after(self, index: Size, progress: Progress) -> Progress {
  item = @shift.breaks[index]
  worked = if item.kind.is_rest { 0 } else { progress.worked + item.length }
  Progress { taken: progress.taken | (1 << index), worked }
}

fn Planner.extend(self, take draft: Draft, progress: Progress, opening: Opening) -> Draft {
  (index, span) = (opening.index, opening.span)
  item = @shift.breaks[index]
  draft.starts[index] = span.from
  draft.rank.add(opening.cost)
  draft.rank.agents_left += opening.agents_left
  draft.rank.awkwardness += timing_awkwardness(@rules, @shift.hours, item.kind, span)
  draft.rank.moves += opening.moves
  draft.strain += timing_awkwardness(@rules, @shift.hours, item.kind, span, give: lunch_give)
  if item.kind.is_rest { draft.end_stretch(@rules, progress.worked) }
  draft
}

// Any other fixed rest starts before Now or within the time off, so it's spaced alike in every day.
fn Planner.rest(self, take draft: Draft, progress: Progress, slot: Int) -> Draft {
  if @shift.time_off?.from == slot { draft.end_stretch(@rules, progress.worked) }
  draft
}

// Taking a twin's start is no move, since `with_twins_in_place` gives it back to the twin.
fn Planner.was_start_of(self, item: Break, start: Time) -> Bool {
  item.start == start
    or @shift.breaks.any(other => other.start == start and @are_twins(item, other))
}

fn Planner.with_twins_in_place(self, take starts: List<Time>) -> List<Time> {
  for index, item in @shift.breaks {
    for i, other in @shift.breaks {
      if @are_twins(item, other) and item.start == starts[i] { starts.swap(index, i) }
    }
  }

  starts
}

fn Planner.best_finished(self, drafts: Drafts) -> List<Time>? {
  every_break = (1 << @shift.breaks.size) - 1
  var finished = List<Draft>()
  for progress, draft in drafts {
    if progress.taken != every_break { continue }
    var whole = copy draft
    whole.end_stretch(@rules, progress.worked)
    finished.push(whole)
  }

  finished.min_by(draft => draft.order())?.starts
}
