# Reviews

## 8 January 2027, at 5f2ccf9

I read the rules, the state and the views, and worked the built page in Chromium.

- **Issuing and lost generation** agreed with a model that I wrote apart, on 2,100 generated days. Of those, 482 could be issued.
- **Undo and Redo** agreed with a plain list through 700 random steps, which mixed edits, crew drags, forecasts, switching plans, issuing, closing and starting over. No withdrawn approval came back. The keys worked from each screen, and 200 Undos reached a forecast.
- **Odd input:** 21 odd forecast lines, names with markup or 300 letters, double clicks, two tabs, a save that was cut short, and full storage.
- **Size:** with a five-year Log and a 400-line forecast, the page loads in 0.5 s and an edit takes 0.2 s.

### Bug: starting over says that kept plans stay, but they lose the visits for her own jobs

**Input.** Start from the example.

1. In Jobs, add "Lift repair" on A1, as Stopped, and place it on Thursday, which then has 3 visits.
2. In Lost generation, press "Keep this plan to compare".
3. In Help, press "Start over". It says "The dates, the Log and kept plans stay." Agree.
4. Switch to kept plan 1.

**The right answer.** Thursday has its 3 visits again, or else step 3 warns that the kept plan will lose one. Starting over can't be undone, so she decides by that sentence, and keeping a plan is the page's only way to set work aside.

**What it did.** Kept plan 1 is listed as "The same" as the example, and switching to it does nothing. Thursday has 2 visits, Lift repair is gone, and there's no message and no Undo.

It's worse once the example's week is over. I closed seven days, placed two new jobs, kept the plan and started over. The kept plan then had no visits at all, and the same loss as "No work at all". A test shows that a kept plan is meant to leave out a job that she has deleted. But here she deleted none, and neither the question nor README.md warns of it.

### For the owner to decide

README.md allows each of these. I tried them, and they could hurt.

1. **A day stays issued with its boats coming home in any sea.** Paste Monday with 1 m waves until 14:00, 3.9 m at 15:00 and 5 m from 18:00. Monday stays issued, and Fulmar's sheet has it berthing with Delta at 15:05 in 3.93 m. Should passages have a limit, or a warning?
2. **A failed save can bring a withdrawn approval back.** With the storage full, I used a storm that withdrew Monday. The page said that it couldn't save. After a reload, Monday was "Issued" under the old forecast, with no warning. Decision 6 speaks only of a number being used again.
3. **One Ctrl+Z can withdraw a day for good, with no warning first.** Use the 18:00 bulletin, issue Tuesday, and press Ctrl+Z, as if to take back the issuing. The bulletin is undone, Tuesday's revision 1 is withdrawn, and Redo doesn't give it back. Any other way of using a forecast warns beforehand. This goes with README.md's open question.
4. **An issued sheet can name a forecast that says nothing of its day.** After the ticket's "Slip", which has only six hours of Tuesday, Monday's sheet reads "Issued, Revision 1, Forecast Slip", above the 06:00 bulletin's figures.
5. **A day can be cleared on hours that nobody forecast.** Paste Tuesday in five lines, with 3 m at 12:00 and 1 m otherwise. Try it 12 h early, and make that the forecast. The last reading now fills the whole afternoon and evening, Tuesday is "Ready to issue", and nothing marks those hours as filled in.

A small thing: using the same forecast twice still says "The forecast has changed".
