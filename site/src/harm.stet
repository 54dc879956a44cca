// What a suggestion must never do to callers.
import ./clock { slots_per_day }
import ./cost { Absences, absences_foresee_each_change }
import ./desk { Desk }
import ./outlook { has_no_overload, has_no_risk, status_of }
import ./rank { Rank }
import ./shift { Shift }

// From Now onward, a plan with no overload still has none, and likewise with periods at risk.
pub spec fn does_no_harm(after: Desk, before: Desk) -> Bool {
  (has_no_overload(after) or not has_no_overload(before))
    and (has_no_risk(after) or not has_no_risk(before))
}

// A new day changes only the line that the agent would answer, and their rank accounts for that.
pub proof fn ranking_no_worse_does_no_harm(
  desk: Desk,
  agent: Size,
  absences: Absences,
  day: Shift,
  rank: Rank,
  present_rank: Rank,
) {
  require agent < desk.agents.size and day.hours == desk.agents[agent].shift.hours
  require day.suits_time_off(desk.time_now()) and absences.describes(desk, agent)
  require rank.reflects(absences, day, desk.time_now())
  require present_rank.reflects(absences, desk.agents[agent].shift, desk.time_now())
  claim if rank.order() <= present_rank.order() { does_no_harm(desk.with_shift(agent, day), desk) }

  present = desk.agents[agent].shift
  after = desk.with_shift(agent, day)

  // Each slot of each line is as it was, or as the absences foresaw.
  prove every line in desk.lines {
    every slot in 0..slots_per_day {
      status_of(after, line, slot) == status_of(desk, line, slot)
        or (day.hours.has(slot)
          and status_of(after, line, slot) == absences.estimate(day, slot).status())
    }
  } by {
    absences_foresee_each_change(desk, agent, absences, day, line, slot)
  }

  prove every slot in day.hours.from..day.hours.to {
    any line in desk.lines {
      absences.estimate(present, slot).status() == status_of(desk, line, slot)
    }
  }

  prove if has_no_overload(desk) and rank.overload == 0 { has_no_overload(after) }

  // With nothing at risk, the present rank has neither figure, so nor does one that's no worse.
  prove if has_no_risk(desk) and rank.overload == 0 and rank.lateness == 0 { has_no_risk(after) }
}
