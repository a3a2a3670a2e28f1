# Offshore Crew Day Planner

This is a web page for the coordinator of an offshore wind farm. She lays out the next seven days of turbine jobs around the two boats that drop off and collect each team, and sees where anyone could be stranded. When a day is safe, she issues it and prints a sailing sheet for each boat.

The page has no server, and saves in the browser. The farm, its crews, its limits and its opening week, from 12 April 2027, are all invented.

## Start it

The planner is written in Stet. With `stet` and Node 22.15 or later installed, run this in the project's folder, and open http://127.0.0.1:8080.

    stet run --watch

## Plan a day

A first visit opens the example week on Tuesday. Turbines are rows, jobs are bars, and each boat is a line that threads between its drop-offs and pickups. The forecast's waves and wind run above them.

1. Look at the panel "Before it sails". Tuesday has one clash, so it can't be issued: "Delta would cross at C3 at 17:45 in 1.80 m waves. Fulmar's limit is 1.75 m."
2. Click the bar for the cooling pump swap, on row C3, and set "Finishes" to 17:25. There's still a clash: "Delta would cross at C3 at 17:25 in 1.76 m waves. Fulmar's limit is 1.75 m."
3. Set "Finishes" to 17:20. The panel now says "No clashes" and "Everyone ends ashore".
4. Press "Issue Tuesday". The panel says "Issued as revision 1."
5. Press "See its sailing sheets". Fulmar's is stamped "Issued", revision 1. It sails at 07:15, picks up Delta at C3 at 17:20 in 1.75 m waves, and is home at 18:40. "Print the sheets" prints one for each boat.

The rest of the page helps with that job.

- **Planner** lets you drag a bar, pull its end or use the arrow keys. Stretch Tuesday's gearbox inspection to 13:30, and you'll see who waits. Select a bar to change its team, boats or day, or to split it. Point along the day for a roll call.
- **The slider** tries the weather arriving early, and changes nothing. **The forecast's name,** at the top right, changes the real one to a bulletin or to lines that you paste.
- **Close Monday,** or whichever day is first, asks what each job still needs, and rolls the days on. **Log** lists the closed days, newest first.
- **Jobs** shows how each job is spread over the week, and adds new ones. **Crews** moves technicians between teams.
- **Lost generation** compares the plan with copies that you've kept. If you switch to one, it keeps the plan that you leave.
- **Help** lists the limits and the keys, and its "Start over" brings back the example.

## The rules that always hold

1. Every technician is always ashore, aboard one boat or on one turbine.
2. A day can be issued exactly when it has no clashes and everyone ends ashore.
3. On an issued day, everyone aloft always has a boat within reach that could take them off.
4. On an issued day, nobody is offshore for over 12 hours.
5. On an issued day, no boat is ever at sea in waves over 2.50 m.
6. A day with visits never stands issued unless the forecast covers it.
7. A changed forecast moves nothing that has been placed, and withdraws approval from the days that it breaks.
8. A closed day's record never changes, and its date never comes back.
9. Closing a day changes no other day, except to remove a finished job's visits.
10. Each Undo takes back one change, newest first, whether to the plan or to the forecast.
11. Undoing a forecast gives back exactly the name and readings from before it, and redoing it those from after.
12. Selecting a visit never changes the plan.
13. Starting over takes no visit from a kept plan without saying so first.

## The other rules, by subject

### Boats and teams

A *visit* is one team's hours on one job. A *stop* is a boat's call at a turbine, to drop off or pick up one team, and its *transfer* takes 15 minutes. A team is *aloft* from the start of its drop-off to the end of its pickup.

- A boat makes one trip a day, takes its calls in the order that they're due, and stands by where it last called. Pickups that are due together go in the order they were placed, so ending a job sooner puts its pickup first.
- A late pickup shows as a wait. So does any time aboard beyond a team's own passages and transfers.
- A team can change boats only by way of a turbine.
- Either boat is *help* for a team aloft while it's within reach, which is 15 minutes or 6 km, and the waves are at or under its own limit. That limit applies to transfers and to being help, and not to passages.

### Clashes

| The clash | When there is one |
|-|-|
| Boat needed in two places | A drop-off is late at all, or a pickup is over 45 minutes late. |
| Team needed in two places | A visit gets no drop-off, since its team isn't aboard that boat then. |
| Skill missing | Nobody in the team has the job's skill. |
| Team too small | The team has fewer than two people. |
| No boat near enough to help | A team is aloft with no boat within reach. |
| Too long at sea | A boat is out for over 12 hours. |
| Team too long offshore | Over 12 hours pass from when a team's first boat sails until the boat that last fetched it berths. |
| Unsafe to share a turbine | Two teams work at once on different jobs on one turbine, and either job needs high voltage or ropes. Hours that only touch don't overlap, and transfers and waits don't count. |
| Drop-off or Pickup in rough water | A transfer is in waves over its boat's own limit. |
| Too windy to work | The wind is over the work's limit while the team is aloft. |
| No way off in rough water | A team is aloft with a boat within reach, but none that's help. |
| Too rough to be at sea | The waves are over 2.50 m at any minute from a boat's sailing to its berthing, both included. |
| No forecast | The day has visits, and isn't covered by the forecast. |

The four from rough water to "Too rough to be at sea" are the *weather clashes*. On a day that isn't covered, "No forecast" replaces them.

- "No way off" is given for each unbroken spell, but not to a visit that has a transfer in rough water.
- "Team too long offshore" isn't given to a stranded team, nor to one that goes out and home on the same boat, which "Too long at sea" covers.
- "Too rough to be at sea" is given once for each boat, besides any other clashes, and names the boat, the first such minute and the limit. It's marked on the visit that the boat is making for, or on the run home the last that it called at, where a ring covers its first unbroken spell.
- Two boats may call at one turbine together, and nothing asks for rest between days. Neither is a clash, and nothing points them out.

### Approvals and sheets

- Changing an issued day lapses its approval, until the change is undone. An approval that has been withdrawn never comes back, even by Undo, so the day has to be issued again, as a new revision.
- A day with no visits can be issued, even without a forecast.
- A day that isn't issued still has sheets, which are stamped "Not for sailing". If a sheet runs over a page, each page has its boat, day and stamp.
- A sheet shows the current forecast, and gives its name even if the day's hours came from an earlier one.
- A boat with no stop gets a sheet that tells it to stay in harbour, while its day stands issued as revision 2 or later. Otherwise it has no sheet.

### Forecasts

- Any forecast replaces everything from its first hour on, and leaves the earlier hours. Between readings, the weather is on the straight line, rounded down.
- The bulletins run from 12 April 00:00 to 19 April 00:00, and are offered until Sunday 18 is closed.
- A day is *covered* if every hour has a reading, including both midnights. Otherwise it draws and prints no weather, and both "No forecast" and the empty weather band name its first hour that has no reading.
- Trying the weather early never changes which hours have readings. Where the later reading is missing, as in the forecast's last hours, it takes the last before that, and nothing marks those hours.

Her own forecast is a name and 2 to 400 lines such as `2027-04-19 06:00, 1.1, 7`, not counting blank ones. One bad line refuses it all. Her text stays until it's used or the page is reloaded.

- A line's three parts are separated by commas alone or tabs alone, though different lines may differ. Space at a line's ends is ignored, but a tab beside a comma isn't space.
- Times are whole hours, each 1 to 6 after the last, and clocks never change. A time may also be written 6:00 or 06:00:00.
- Waves are 0 to 20 m and wind is 0 to 60 m/s, before they're rounded up to 0.01 and 0.1.
- Some hour must be on the days shown, and the midnight that ends the seventh day isn't. So a forecast that begins at 00:00 on 19 April is refused until Monday 12 is closed.

### Closing a day

- Only the first day shown can be closed, whatever its status. It goes to the Log, and the next date joins the end as an empty draft with the usual crews.
- The form asks what each job visited that day still needs: none, or 30 minutes to 24 hours in steps of five. On an issued day it offers the job's work less that day's hours, which is none if nothing remains and otherwise at least 30 minutes. On any other day it offers the whole.
- Her figure becomes the job's work. A job that needs none goes, with its later visits, from the plan and from the kept plans.

### Undo

- Undo covers her last 200 changes. Issuing, closing and starting over can't be undone.
- Using a forecast is one change, whether it's a bulletin, her own lines or "Make it the forecast", and it empties Redo as an edit does.
- Moving the slider, a refused forecast and one that changes nothing add no step, and leave Redo alone. A forecast changes nothing if it leaves the same name, and the same reading or lack of one for each hour from the first day shown on, including those after the seventh day.
- A forecast that Undo or Redo brings back is saved, and withdraws the days that it breaks. Messages name it and those days, but only afterward.
- Closing a day, starting over, a reload and any change in another tab empty both Undo and Redo.

### Starting over

- It restores the example's jobs, the 06:00 bulletin, and the example's visits on the dates that are still shown. The dates and the Log stay, and revision numbers carry on.
- Jobs that she added go, and so do their visits in kept plans. The question says that such jobs go, if there are any. It names each kept plan that would lose visits, and how many, and promises that kept plans stay only if none would. A visit whose job she has already deleted isn't counted as lost.

### Lost generation

- It supposes that every visit goes ahead, even one that clashes. A turbine is stopped while it's worked on, and a fault lasts until its job has had all its hours. Two teams on a job both count.
- It leaves out a day that isn't covered, though that day's work still counts toward finishing its job.

### The timeline

- Only the pointer's own travel along the hours moves a bar or its end, and not the page's shifting or scrolling under it. A press that strays under 4 px sideways, however far up or down, only selects.
- Each boat's name and both its times are always whole. If its trip is too short for them, they run on past its tick for berthing, or start sooner at the end of the day.
- A curve of waves or wind passes behind its figures, and leaves the top of its band above 3.2 m or 25 m/s.
- In the roll call, a turbine is red whenever its team has no boat that could take it off. That includes the minutes of a rough transfer.

### Saving, and other tabs

- A saved week is checked each time that it's loaded. If it can't be read, has hours outside the working day, has two visits with one id or a visit on a day that isn't shown, or has a Log that doesn't lead up to its first day, the page says so and shows the example. If the kept plans can't be read, Lost generation says so.
- A saved approval for a day that couldn't be issued now is withdrawn for good, and the page says that today's rules don't allow it. It names the forecast instead for a rough transfer, too much wind or a day that isn't covered, which no version of the page has allowed.
- A week that was saved before days could be closed opens as 12–18 April. That older page can't read what this one saves, so reload any tab that still has it open.
- A tab that has missed another's change catches up when it's next used, and says so. What was asked of it isn't done.
- The form for closing does nothing if the week has changed since it was opened. Starting over does nothing if its question has stopped being true by the time she agrees, as when another tab keeps a plan.

## Limits

These are known, and have been left as they are.

- Stet's pages are experimental, and this one has been tried only in Chromium.
- The browser's storage is the only record. It holds about 5 MB, the Log grows by 0.6 MB a year at five visits a day, and nothing trims it. If the storage is cleared or damaged, the Log goes and the page is back at 12 April.
- A revision number can be used again if the storage is cleared, full or damaged, or the browser is killed just after a save. After a failed save, a reload goes back to the last saved week, even if one of its approvals has been withdrawn since.
- Commas alone can't reveal a decimal comma. `2027-04-12 00:00, 1,5`, with its wind left out, is read as 1 m of waves and 5 m/s of wind. After a tab, `1,5` is refused.
- The timeline and its roll call run from 05:00 to 21:00, so they miss the last five minutes of a boat that's home at 21:05. On a day so tangled that it runs past midnight, the hours count on from 24:00.
- Using the same forecast twice says "The forecast has changed".
- From about 15 kept plans, their names run out of the chart of running totals.
- A very short bar's words are clipped, though its tooltip has them.
- A sheet prints its boat's limit for transfers, but not the 2.50 m limit for being at sea.

## What's proved

These hold for every plan and forecast. They're about the functions in site/src/rules, for calls that return, and it isn't proved that those never panic. The page around them is only tested: that it calls them with the right values, changes the week in no other way, saves it, and shows their answers. That includes each message, and the stamp on a sheet.

- **Stops.** Each stop is for a visit that was placed, and is made by the boat that was chosen for it. However tangled the plan, each team begins a transfer where its last one left it, no team or boat is in two transfers at once, a boat has time to steam between stops, and nobody is fetched before their job ends. Stops are worked out in the order that they're due, and each is as soon as the earlier ones allow. It's only tested that no stop is left out when it could be made, and the rules below take the stops as given.
- **Routes.** At every minute, a boat's route has it where its stops put it: in the harbour, standing by, steaming straight to the next, or alongside for a transfer. A passage takes its distance at 400 m a minute, rounded up to five minutes.
- **Whereabouts.** A roll call has each technician in exactly one place, which is where their team's latest transfer left them. If their team has stops, they're ashore only before its first boat sails, and once the boat that last fetched it is home. Their place changes only by a step on or off a boat that's alongside.
- **Issuing.** A day can be issued exactly when it's one of the days shown, nothing in the table of clashes is true of it, and everyone is ashore by 21:05, which is the latest that those limits allow a boat to be home. Between hourly readings, the weather is on the straight line, rounded down. The figures for the wind limits, and for each boat's own wave limit, are only tested.
- **On a day that can be issued,** each job's technicians are on its turbine for all its hours. Anyone on a turbine has a boat within reach that could take them off. Anyone offshore is ashore for good within 12 hours. Whenever the waves are over 2.50 m, both boats are in the harbour and everyone is ashore.
- **Approvals.** A day that stands issued could be issued now, whatever has been edited, forecast, closed or loaded since. Until the day is closed, its revision number never goes back or comes to stand for another plan, and a withdrawn revision is never valid again. Issuing gives revision 1 the first time, the same one if the day stands issued, and otherwise the next. It changes nothing else, and a refusal changes nothing at all. Loading keeps each revision number, and each approval that's still safe.
- **Closing.** Only the first day can be closed, and it's refused only if the answers don't match the jobs on the form. A refusal changes nothing. The dates move on by one, and the forecast is left alone. Which jobs the form lists, and what it offers, are only tested.
  - The Log records the day's status and visits as they stood, and her answers. That record never changes, and its date is never shown, visited, issued or recorded again.
  - A job leaves the list, or loses its later visits, only if she said that it needs no more work. That it does then go is only tested. A job that needs more takes her figure, and the rest are unchanged.
  - Every other day keeps its crews, its revision, and its other visits in their order. The form names just the days that lose a visit, and the rest keep their status.
- **Kept plans** move on to the days shown, and gain no visit by a closing. It isn't proved that they keep their visits, and they do leave out those for any job that's no longer on the list, as after starting over.
- **Forecasts.** On the days shown and after, a new forecast replaces every hour from its first on, and leaves the earlier hours. Reading the pasted lines is only tested.
  - It leaves the plan identical. Afterward, a day stands issued exactly if it did before and could still be issued.
  - It withdraws a revision exactly if the day, as it was issued, is now unsafe, even if the day has been edited since. The warning beforehand names just those days.
  - When the weather is tried early, the same hours have readings, and each takes the later hour's if that has one. What it takes otherwise is only tested.
  - The missing hour that's named for a day is its first with no reading.
- **Undo.** Undoing a forecast that has just been used gives back exactly the one from before, and Redo the one from after. After any two changes, two Undos go back through them, newest first, and two Redos come forward again. A change empties Redo, and what changes nothing leaves Undo and Redo alone. Neither gives back a withdrawn approval. When one brings back a forecast, a day stands issued exactly if it did before and could still be issued. It's only tested that the plan comes through each step whole, that longer runs work, and that Undo is emptied when it should be.
- **Splitting.** A visit of an hour or more that's split to another day becomes two halves, to within five minutes. Both have its job, team, boats and start. Any other split changes nothing. Every job keeps its placed hours, and no other visit, job or team changes.
- **Other edits.** Adding, changing or removing a visit leaves the others alone. Moving a bar keeps its length. Moving a technician moves nobody else, and changes no other day. Each visit and each new job has an id of its own, and deleting a job takes just its own visits.
- **Sheets.** A boat that has a stop has a sheet, with its times of sailing and berthing, and between them each stop's time and turbine, in order. Which team is dropped off or picked up, the head counts, the weather and the list of technicians are only tested. A boat with no stop has a sheet exactly if the day is issued as revision 2 or later, and that sheet has no movements or passengers.
- **Starting over** happens only after a yes, which rests on Stet's experimental model of a page. The list that its question is made from has exactly the kept plans that would lose a visit beside the example's jobs, each with how many it would lose. Which visits a kept plan shows, the count of her jobs, the wording, and what starting over replaces and keeps are only tested.

## What's only tested

Everything else is only tested. That includes lost generation, the suggested placings, which clash is named, its times and its wording, what a withdrawal is put down to, and all that's drawn.

- **Plain models** are compared with issuing, approvals, Undo and Redo, the rolling days and lost generation, on generated days or random runs. The model of issuing has its own limits and stops, and a tally makes sure that its days meet every reason for refusal. That of lost generation shares the code's power curve.
- **Generated cases** also check pasted lines, who waits, each sheet's head counts, and that starting over takes just what its question says.
- **Page tests** work each screen and read back its figures and drawings. They include the example above, interrupted drags, two tabs, damaged storage, two weeks that older pages saved, the keyboard and a phone's width.
- **Scripts** print the sheets to PDF on A4 and Letter, click bars beside a real scroll bar, and compare pictures to see that no line shows through a warning or a storm's figures. The PDFs are read as text, so two things that overlap wouldn't be seen.

## The code

Before a change lands, both of these must pass. The tests take several minutes, and some need Chromium.

    stet prove --thorough
    stet test --thorough --scripts

- **site/src/rules** has the rules, with no vars or views. Start with sailing.stet, which works out the stops, then clashes.stet, which reviews a day, and week.stet, which issues and closes days. A day is a date, and a plan says which seven it shows. rescue.stet says whether a team could be taken off, and approval.stet alone knows how a withdrawal is saved. The lemmas in proofs/ are kept out of their modules' way.
- **safety.stet and course.stet** say what those rules are proved against, and are never run. They, the other spec functions and the tests' plain models repeat the code on purpose, so keep them apart from what they check.
- **site/src/state** has what the page remembers. Every change to the week is saved by store.stet, and fresh_start.stet runs starting over.
- **site/src/views** draws the page.
- **A module's tests** are beside it. Those of Undo and of two tabs span many modules, and are in state/undo.tests and state/other_tabs.tests. The page tests share three files in site/src: staging.tests opens the page on a given week, steps.tests does what the coordinator does, and reading.tests reads the page back.
- **test/** has the scripts that drive the built page in Chromium, and test/helpers has what they share.

Loading a week runs the review, so a change to the review's code or types counts as a change to saved data. `stet check` then takes minutes, until `stet accept` has recorded it in saved/.

The page uses Stet's look, data_table, sortable, undo, icons, dialog, toasts, tabs, menus, tooltips and shortcuts. These parts might have fitted, and were left:

- panes, since the page scrolls as a whole and the side panels go under the timeline on a narrow screen.
- zoomable, since dragging the timeline moves bars, and a whole day already fits a desktop window.
- combobox, since each choice is from a short fixed list or a run of times, which a plain select does well.
