# Reviews

## 8 January 2027, at 5f2ccf9

I read the rules, the state and the views, and worked the built page in Chromium.

- **Issuing and lost generation** agreed with a model that I wrote apart, on 2,100 generated days. Of those, 482 could be issued.
- **Undo and Redo** agreed with a plain list through 700 random steps, which mixed edits, crew drags, forecasts, switching plans, issuing, closing and starting over. No withdrawn approval came back. The keys worked from each screen, and 200 Undos reached a forecast.
- **Odd input:** 21 odd forecast lines, names with markup or 300 letters, double clicks, two tabs, a save that was cut short, and full storage.
- **Size:** with a five-year Log and a 400-line forecast, the page loads in 0.5 s and an edit takes 0.2 s.

### Bug: starting over says that kept plans stay, but they lose the visits for her own jobs

**Input.** Start from the example.

1. In Jobs, add "Lift repair" on A1, as Stopped, and place it on Thursday, which then has 3 visits.
2. In Lost generation, press "Keep this plan to compare".
3. In Help, press "Start over". It says "The dates, the Log and kept plans stay." Agree.
4. Switch to kept plan 1.

**The right answer.** Thursday has its 3 visits again, or else step 3 warns that the kept plan will lose one. Starting over can't be undone, so she decides by that sentence, and keeping a plan is the page's only way to set work aside.

**What it did.** Kept plan 1 is listed as "The same" as the example, and switching to it does nothing. Thursday has 2 visits, Lift repair is gone, and there's no message and no Undo.

It's worse once the example's week is over. I closed seven days, placed two new jobs, kept the plan and started over. The kept plan then had no visits at all, and the same loss as "No work at all". A test shows that a kept plan is meant to leave out a job that she has deleted. But here she deleted none, and neither the question nor README.md warns of it.

### For the owner to decide

README.md allows each of these. I tried them, and they could hurt.

1. **A day stays issued with its boats coming home in any sea.** Paste Monday with 1 m waves until 14:00, 3.9 m at 15:00 and 5 m from 18:00. Monday stays issued, and Fulmar's sheet has it berthing with Delta at 15:05 in 3.93 m. Should passages have a limit, or a warning?
2. **A failed save can bring a withdrawn approval back.** With the storage full, I used a storm that withdrew Monday. The page said that it couldn't save. After a reload, Monday was "Issued" under the old forecast, with no warning. Decision 6 speaks only of a number being used again.
3. **One Ctrl+Z can withdraw a day for good, with no warning first.** Use the 18:00 bulletin, issue Tuesday, and press Ctrl+Z, as if to take back the issuing. The bulletin is undone, Tuesday's revision 1 is withdrawn, and Redo doesn't give it back. Any other way of using a forecast warns beforehand. This goes with README.md's open question.
4. **An issued sheet can name a forecast that says nothing of its day.** After the ticket's "Slip", which has only six hours of Tuesday, Monday's sheet reads "Issued, Revision 1, Forecast Slip", above the 06:00 bulletin's figures.
5. **A day can be cleared on hours that nobody forecast.** Paste Tuesday in five lines, with 3 m at 12:00 and 1 m otherwise. Try it 12 h early, and make that the forecast. The last reading now fills the whole afternoon and evening, Tuesday is "Ready to issue", and nothing marks those hours as filled in.

A small thing: using the same forecast twice still says "The forecast has changed".

## 8 January 2027, a second review, at e7514bf

The first review looked mostly at the rules, forecasts and Undo. This one looked at the pointer, the layout and the other screens, in the built page in Chromium. The first review's bug hasn't been mended, and I don't repeat its findings.

These held up:

- **Random use:** 3,300 clicks, double clicks, drags, keys and choices, on every screen and through closings. Nothing panicked, and the selected visit's fields always matched what was saved. At 276 points, a freshly loaded tab showed the same.
- **Held keys:** Enter doesn't close a day by accident, and holding a key deletes only one job or visit. Scrolling down from a bar by touch leaves it alone.
- **Tabs that were away:** a frozen tab, and one reached by Back, stamp their sheets "Withdrawn" after another tab's storm. A tab with the page from before closing (55c4763) can't overwrite the Log.
- **Tables:** sheets keep all their rows from one day to the next, a message isn't printed on them, and deleting the only job on the last page goes back a page.
- **Size:** placing a job among 60 visits takes 0.3 s, and a trial with 30 kept plans takes 0.1 s.

### Bug 1: clicking a bar to look at it can move it, and lapse the day's approval

**Input.** Start from the example, in a window of 1920 × 950 with scroll bars that take up room, as on Windows.

1. Open Monday, which is issued.
2. Press the middle of the "Pitch ram leak" bar, let the mouse slip 1 px straight down, and let go.

**The right answer.** The visit is selected and stays at 09:00–14:00, and Monday stays issued. The pointer never moved along the hours, and a click is how README.md says to select a bar.

**What it did.** The visit moved to 09:05–14:05, and that was saved. Monday became "Issue again", and its sheets "Draft, Not for sailing". Undo puts it back, but only if she notices before a reload. On a day that isn't issued, there's no approval to lapse and draw her eye: Thursday's blade repair went from 08:30 to 08:35, and stayed "Ready to issue".

The same click on the converter fault's drop-off mark cut that visit to 08:05–12:00. That leaves the job unfinished, so lost generation went from 1107.4 to 1551.6 MWh.

It happened in each of six windows from 1440 × 1000 to 1920 × 1100, where the page has no scroll bar until a visit is selected. It didn't at 1440 × 900 or 2560 × 1300, with scroll bars hidden, or with a perfectly still mouse.

### Bug 2: on a short trip, a boat's times of sailing and coming home are drawn over each other

This one is only in the drawing.

**Input.** From the example, in a window 1440 px wide, place the bolt torque check on Friday, and set "Finishes" to 08:30. The day is ready to issue.

**The right answer.** The harbour's row reads "Kittiwake sails 07:00" and "home 09:30".

**What it did.** The labels overlap by 36 px, and the sailing time can't be read. At 1280 px they still overlap for a visit of 90 minutes. It's worse if a boat has just one call. Leave the visit at three hours and have Fulmar pick it up: Kittiwake's labels are a jumble, and Fulmar's read "Fulm home 12:00".

### For the owner to decide

1. **Two boats can be sent to one turbine at the same minute.** On Friday, put Alpha by Kittiwake and Bravo by Fulmar on the bolt torque check, both 09:00–10:30. The day is issued, and both sheets have a transfer at A1 at 08:45 and at 10:30. If a turbine has one ladder, that should be a clash. Neither SPEC.md nor README.md says.
2. **A team can sail again after 9 h 20 min ashore.** Put Delta on the cooling pump swap by Fulmar, 10:00–19:00 on Thursday and 07:00–15:00 on Friday. Both days are issued, with Fulmar home at 20:20 and sailing at 05:40. Decision 2 allows it, and nothing points it out.

A small thing: with 30 kept plans, their names run far out of the bottom of the chart of running totals. Nothing limits their number, and switching plans can add one.
