# Reviews

## 2027-01-08, at 9d40974

### Bug

**Ctrl+Z doesn't undo a number that was entered with a comma, a leading zero or a space. It only changes the field, which then disagrees with the plan.** Each case begins from the sample, with the focus left in the field.

- **Input:** type `2,400` in Vehicles, as the page itself writes that number, and press Enter. It's accepted, and the trial shows 13 sec and "2,400 arrived". Press Ctrl+Z.
  - **Right answer:** the trial goes back to 56 sec and "3,000 arrived", as it does after `2400`. README.md says that Ctrl+Z undoes a change, and undoes the typing only while a number is half typed.
  - **What it did:** the field reads 3000, but the trial still shows 13 sec and "2,400 arrived", however often the key is pressed. Leaving the field then enters 3000 as a new change, so Redo is off and the Undo button goes to 2,400.
- **Input:** type `04` in Lanes, or `4` and a space, and press Enter, Ctrl+Z and Tab.
  - **Right answer:** Cash Cash Card Closed Cash Card Tag Tag is back, as it is after `4`.
  - **What it did:** after Ctrl+Z the field reads 8 beside a drawing of four lanes. After Tab the trial is Cash Cash Card Closed Closed Closed Closed Closed, and strands 1,530 drivers. The markers of lanes 5 to 8 are gone, unless she presses Undo twice before a reload.

### For the owner to decide

README.md names each of these gaps, so none is counted as a bug.

1. **With a wider pinned plan, the headline can call the riskier plan the safer one.** Enter Lanes 10, make lanes 9 and 10 Cash, add stairs at lane 10 and pin it. Enter Lanes 9. The panels show 86 crossings for the pinned plan and 146 for the trial, but the headline says that the trial "spares collectors 80 live-lane crossings a shift". It judges the pinned plan without its stairs, at 226, though she never chose to remove them. The line beside it gives the 226, but doesn't say that stairs were dropped. Should the pinned plan keep stairs that the trial has no lane for?
2. **A second tab can lose a pinned plan, with no warning.** The race was accepted earlier, and is unchanged: with an edit 100 ms after a pin, the pin was lost in 10 of 10 tries when the editing tab was busy, and in none of 10 when it was idle. Also, after a Pin or Reset by mistake, any edit in another tab turns Undo off, and nothing else brings the plan back.
3. **Going back to an earlier version of the page loses the plaza and the crew.** After one edit in f6595ff's page, today's shows both plans with the building on the left, no stairs and 10 collectors, and says nothing.

### What else was tried, with no bug found

All of it was on the built page, in Chromium.

- 1,050 random steps by mouse and keyboard, with drags, holds, stairs, pins, Undo, Redo, reloads, the replay and sorted suggestions. After each step, and before each drop, both panels and the headline were compared with a model that shares only the page's order of vehicles. So were 125 suggestions.
- The suggestions against all 65,536 layouts, on seven eight-lane plazas. None that was left out had as few crossings and saved more than about a tenth of the wait, or 2 seconds. At 10 lanes and 6,000 vehicles, the search took under 4 seconds.
- The line of waits and the notes, for 12 extreme plans at 65 widths from 320 to 1,500 pixels. Printing in light and dark mode, and dragging a marker and a slider by touch.
- 22 odd ways to write a number, a number left half typed before a click or a drag, and Escape, Tab or Ctrl+Z while a slider is held.
- Killing the browser just after a pin, full storage, damaged saves, another tab removing a lane during a drag, and undoing 1,000 steps.

## 2027-01-08, a second look, at 3da7ce3

The program is the same as above, so that review's bug and questions still stand.

### Bug

**On a touch screen, a number that was typed earlier overrides a slider that was moved later, so Pin keeps a plan other than the one on show.** Each case begins from the sample, by touch, and Enter is never pressed. It was seen at 820 pixels wide, and the first case at 390 too.

- **Input:** tap Vehicles and type `2400`. Move the Vehicles slider to its end, and tap "Pin this plan".
  - **Right answer:** the plan with 6,000 vehicles and a wait of 20 min 16 sec is pinned, as it is with a mouse. The slider was her last choice, and the trial showed those figures when she tapped. README.md says that Pin copies the trial exactly.
  - **What it did:** after the slider, the field still read 2400 beside "6,000 arrived". The tap then left both plans at 2,400 vehicles and 13 sec, and saved them, with no warning. A tap on the headline in place of Pin also puts the trial back to 2,400.
- **Input:** type `6` in Lanes, tap the end of the Lanes slider, and tap "Pin this plan".
  - **Right answer:** the plan on show is pinned, which has ten lanes and a wait of 55 sec.
  - **What it did:** both plans became Cash Cash Card Closed Cash Card, which has no tag lane and reads "Not all can pay".
- A marker that's dragged by finger leaves the number waiting too. Type `2400` and drag Cash to lane 4: the trial reads 13 sec, which is for 3,000 vehicles, and a tap on the headline makes it 8 sec.

### For the owner to decide

None is counted as a bug. Each begins from the sample.

1. **The headline can credit closed lanes with a shorter wait.** Click "Copy to the trial" and enter Lanes 10. The only change is two closed lanes at the far end, but the wait falls from 32 sec to 25, and the headline says that the trial "cuts the average wait by 7 sec". Drivers aim at thirds of the plaza's whole width, closed lanes included, which neither README.md nor the small print says. Should closed lanes at the edge move the traffic?
2. **With a hold and stairs, the suggestions can miss the safest layout.** Hold lane 5 and add stairs at lane 6. The safest that's listed has 10 crossings, but closing lanes 1 to 3 gives 0 crossings, with a lane for everyone and a wait of 23 min 27 sec. A layout with no crossings was missed on 5 of 40 such variations of the sample. README.md allows a miss, but she could take the first row for the fewest possible.
3. **Holding an arrow key on a slider can use up Undo.** Each repeat is a step of one vehicle, so going from 3,000 to 4,000 takes all 1,000. After Pin, Reset and that one hold, the plan that she had pinned can't be brought back. Should a held key be one step, as a drag is?
4. **Two small things.** On the first chart, a click or a tap on the very middle of the dot for 108 crossings tries its neighbor, with 110. Printed on Letter in landscape, with Vehicles 4000, the riskiest walks' notes and the tallies fall on page 2, away from the drawings.

### What else was tried, with no bug found

All of it was on the site that `stet release` writes, in Chromium, with touch emulated.

- The suggestions on 42 plazas of nine or ten lanes, with holds, stairs and small crews, against a separate model that tried every layout. Every listed wait and count of crossings was right. One list missed the safest layout, and two missed one that was 4 or 5 seconds faster.
- 400 random gestures, after each of which the trial and its fields were compared with what was saved. They had two fingers, long presses, canceled touches, other mouse buttons, the wheel, keys, resizing and another tab in mid-drag. Also scrolling with a finger that starts on a slider.
- Leaving the page and coming Back after another tab has pinned, with and without the browser's page cache. A frozen tab, a second tab that only looks, blocked storage, and plain HTTP.
- Numbers typed in German, French and Arabic browsers, and Ctrl+Z with a Cyrillic keyboard, Caps Lock, an open menu or a drag under way.
- The longest headlines at 27 widths from 320 to 2,560 pixels, forced colors, and larger default fonts. Only a 24-pixel font at 360 pixels wide or less made the page scroll sideways.
