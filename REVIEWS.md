# Reviews

## 2027-01-08, second review, at commit 5e1f330

**Two bugs were found,** both in entering calls. It looked where the first review, below, didn't.

### Bugs

1. **Clearing an early quarter hour sends the next entries to the wrong times, over calls that were there.** It happens when the cleared calls were all that kept their hour on the sheet. Nothing warns, and only Undo brings the old numbers back.
   - **Pasting.** On the sample, fill Ledger from a total of 290 with Opens at 07:00. Click the Calls cell at 07:00, Shift-click the one at 08:45, press Delete, and paste a column of 1 to 8.
     - Right: 07:00–08:45 hold 1 to 8, since those cells were selected, and 09:00 keeps 7.46. That's what happens with "Show all 24 hours" on.
     - Seen: 07:00–08:30 have no calls, and 1 to 8 are in 08:45–10:30. The morning's calls from 09:00 (7.46, 8.24, 8.93 and so on) are replaced by 2, 3, 4 and so on. The sheet says "Changed 8 cells".
   - **Typing.** On a fresh sample, turn on "Show all 24 hours", give Ledger 2 calls at 07:00, and turn it off. Click that cell, and type 0, 1, 1 and 2, with Enter after each.
     - Right: 07:00–07:45 hold 0, 1, 1 and 2, since Enter goes down one row, and 08:15–08:45 keep 4, 4 and 5.
     - Seen: the 07:00 hour leaves the sheet at the first Enter, and 1, 1 and 2 replace the calls at 08:15–08:45.
   - It happens at the foot too. If the last calls are at 18:00, typing 0 down that hour also clears 17:45.
2. **A day's total ignores the browser's decimal mark, so it can be read a thousand times too small.** With the browser in German (de-DE), open Ledger's "Fill from a total" on the sample, and enter `1.200`.
   - Right: 1,200 calls, which overloads Ledger. README.md says that a total "may have its thousands marked, and uses the browser's decimal mark".
   - Seen: it's taken as 1.2 calls, with no warning, and the board gives Ledger "Average wait 1 s". `1.200,5` and `12,5` are refused with "The total has to be a number from 0 to 959904." In French (fr-FR), `12,5` is refused too, and `1,200` is read as 1200 in place of 1.2.

### What else was tried

All of it was on the released page, in Chromium, and none of it failed.

- Printing the cards, in light and dark mode and with a toast showing, and copying one as text.
- Dragging by mouse and by finger: past the shift's ends, over other breaks, off the row, and with Escape or Undo on the way. Tapping, scrolling and opening a cell on a phone's screen.
- Keys while a dialog is open, typing a whole column at speed, and leaving a cell for another line. In the agent's form, removing a middle break and changing their own line. Sorting the team and then removing someone.
- Plans saved by four earlier builds, which opened with the same figures, breaks, periods at risk and cards. Going Back to the page after another tab changed the plan, and a browser that blocks storage.
- About 6,000 random clicks, double clicks, drags, keys and form entries at three widths, which made 702 changes. After each, the board's counts or the cards that were showing agreed with the saved plan.

### For the owner to decide

1. **The slightest drag of an excused break brings it back into the day.** On the sample, give Amara Okafor time off for 11:00–16:00. Press her excused 14:15 break, move 5 pixels and back, and let go. It lands at 10:45 and takes her off the phones, with no message. Should a drag that ends where it began leave it?
2. **Typing past the sheet's last row overwrites that row.** On the sample, type 4, 2 and 1 from Ledger's 17:45, as for a line that's open until 18:30. 17:45 ends up with 1, and 18:00 has none. Should the sheet grow, or say that it has ended?

README.md's "The build before this one" is out of date. The build before Borrow all keeps Now. It's the one before replanning that opens a plan without it.

## 2027-01-08, at commit 0287590

**No bug was found.**

### What was tried

All of it was on the page, in Chromium.

- 487 drawn desks, with fractions of calls, pins, loans, time off and Now, against a separate model with the textbook Erlang C formula. They agreed on the figures, the periods at risk, the agents short, and the starts and minutes of 742 held breaks. Suggest breaks kept lengths, pins, the past and the longest stretch, found a day whenever there was one, and changed nothing at a second press. Borrow all made 1,071 loans, left no line that lent an agent over target, and was one Undo.
- Pastes with blanks, headings, two columns, decimal commas and too many rows. A cell left half typed. Odd numbers in a line's form, and odd, repeated and very long names.
- Files that were cut short, doubled, nested, newer or edited to break a rule. Replacing a plan and getting it back, 205 changes and then Undo, full storage, and two tabs that edit at once.
- Double clicks on Suggest breaks, the held break's buttons and the Plan menu, the last two in windows from 390 to 1920 wide.
- 9999 calls of two hours in every quarter hour, which opened in 1.5 s. Suggest breaks took 4 s for 500 agents, and 15 s for 60 agents with eight breaks each in 12 hours.

### For the owner to decide

Each of these follows the rules in README.md, but could hurt a user. The worst are first.

1. **Suggest breaks can leave a busy line with nobody on it.** Take one line with 6 calls of 5 minutes in each quarter hour from 09:00 to 17:00, and two new agents. Both get lunch at 12:00 and breaks at 14:30 and 15:45, so nobody answers for five quarter hours. The line is overloaded all day, and the same talk goes unanswered whether they're away together or in turn. "On the phones" shows 0, but the figures read the same either way. Should a tie keep someone on the phones?
2. **Lengthening a lunch that has begun can erase it.** On the sample, move Elena Rossi's training to 12:45 and pin it. Set Now to 12:30, and make her lunch 1 h in her form. The lunch that she's been on since 12:00 is unplaced, and she counts as on the phones until 12:45. The page says only that she has a break to place, and Suggest breaks gives her a second lunch at 13:45. Should a break that has begun outrank a pin?
3. **A second absence erases the first.** Give Jonas Weber time off for 08:00–11:00, set Now to 14:00, and then give him "Rest of the day". His card now has him on Payroll calls from 08:00, and nothing warns of that. Should the form warn, or allow two spans?
4. **Placing a break can overload a line when a start without overload exists.** Take two agents from 09:00 to 17:00, and 1 call of 5 minutes in each quarter hour, but 3 from 11:00 to 15:00. The longest stretch is 8 h, and only Ann has a break, a lunch of 1 h that isn't placed. Suggest breaks puts it at 13:00, which overloads four quarter hours. 15:00 would overload none, but is too near the end of her shift. The page shows the overload, but doesn't say that spacing caused it.
5. **The wait just after an overload can reassure.** On the sample, Ledger at 12:00 has 1 agent for 9 calls, and 12:15 is then a green bar of 20 s. A note under the periods at risk says that such waits will be longer. With Now at 12:30, there's no warning of Ledger's backlog. Should those bars be marked?
6. **A night shift's stretch isn't checked over midnight.** Enter it as 20:00–24:00 and 00:00–04:00, with a break in each. Suggest breaks leaves 23:00–02:45 without a rest, against a limit of 3 h, and nothing is flagged.
7. **New day keeps yesterday's emergency loans.** After case 3 of the Borrow all ticket, New day brings Jonas back, but Chloe Martin's card still sends her to Payroll three times. Each loan has to be removed in its agent's form. Should New day offer to clear them?
8. **The periods at risk don't follow a held break.** Try one agent's break at the same time as their only colleague's, on a plan with nothing at risk. The figures say "Overloaded", while the panel says "Every line meets its target all day" until it's put down.
9. **A renamed agent's card isn't "Changed".** If a stand-in takes a shift by having their name typed over Jonas Weber's, "Only changed" leaves out the card that they were never given.
