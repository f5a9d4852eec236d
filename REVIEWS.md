# Reviews

## 2027-01-08, at 9d40974

### Bug

**Ctrl+Z doesn't undo a number that was entered with a comma, a leading zero or a space. It only changes the field, which then disagrees with the plan.** Each case begins from the sample, with the focus left in the field.

- **Input:** type `2,400` in Vehicles, as the page itself writes that number, and press Enter. It's accepted, and the trial shows 13 sec and "2,400 arrived". Press Ctrl+Z.
  - **Right answer:** the trial goes back to 56 sec and "3,000 arrived", as it does after `2400`. README.md says that Ctrl+Z undoes a change, and undoes the typing only while a number is half typed.
  - **What it did:** the field reads 3000, but the trial still shows 13 sec and "2,400 arrived", however often the key is pressed. Leaving the field then enters 3000 as a new change, so Redo is off and the Undo button goes to 2,400.
- **Input:** type `04` in Lanes, or `4` and a space, and press Enter, Ctrl+Z and Tab.
  - **Right answer:** Cash Cash Card Closed Cash Card Tag Tag is back, as it is after `4`.
  - **What it did:** after Ctrl+Z the field reads 8 beside a drawing of four lanes. After Tab the trial is Cash Cash Card Closed Closed Closed Closed Closed, and strands 1,530 drivers. The markers of lanes 5 to 8 are gone, unless she presses Undo twice before a reload.

### For the owner to decide

README.md names each of these gaps, so none is counted as a bug.

1. **With a wider pinned plan, the headline can call the riskier plan the safer one.** Enter Lanes 10, make lanes 9 and 10 Cash, add stairs at lane 10 and pin it. Enter Lanes 9. The panels show 86 crossings for the pinned plan and 146 for the trial, but the headline says that the trial "spares collectors 80 live-lane crossings a shift". It judges the pinned plan without its stairs, at 226, though she never chose to remove them. The line beside it gives the 226, but doesn't say that stairs were dropped. Should the pinned plan keep stairs that the trial has no lane for?
2. **A second tab can lose a pinned plan, with no warning.** The race was accepted earlier, and is unchanged: with an edit 100 ms after a pin, the pin was lost in 10 of 10 tries when the editing tab was busy, and in none of 10 when it was idle. Also, after a Pin or Reset by mistake, any edit in another tab turns Undo off, and nothing else brings the plan back.
3. **Going back to an earlier version of the page loses the plaza and the crew.** After one edit in f6595ff's page, today's shows both plans with the building on the left, no stairs and 10 collectors, and says nothing.

### What else was tried, with no bug found

All of it was on the built page, in Chromium.

- 1,050 random steps by mouse and keyboard, with drags, holds, stairs, pins, Undo, Redo, reloads, the replay and sorted suggestions. After each step, and before each drop, both panels and the headline were compared with a model that shares only the page's order of vehicles. So were 125 suggestions.
- The suggestions against all 65,536 layouts, on seven eight-lane plazas. None that was left out had as few crossings and saved more than about a tenth of the wait, or 2 seconds. At 10 lanes and 6,000 vehicles, the search took under 4 seconds.
- The line of waits and the notes, for 12 extreme plans at 65 widths from 320 to 1,500 pixels. Printing in light and dark mode, and dragging a marker and a slider by touch.
- 22 odd ways to write a number, a number left half typed before a click or a drag, and Escape, Tab or Ctrl+Z while a slider is held.
- Killing the browser just after a pin, full storage, damaged saves, another tab removing a lane during a drag, and undoing 1,000 steps.
