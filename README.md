# Offshore Crew Day Planner

A web page for laying out the next seven days of offshore turbine jobs around the two boats that drop off and collect each team, and for seeing where anyone could be stranded. It has no server, and saves in the browser. The farm, its crews, its limits and its opening week, from 12 April 2027, are all invented. It's written in Stet, whose pages are experimental, and it has been tried only in Chromium.

    stet run --watch    # serves the page, and needs Node 22.15 or later
    stet test --scripts # some tests need Chromium
    stet prove

## What the owner has decided

The brief doesn't settle these.

1. **A boat is help only when it's within reach, and the waves are at or under its own limit.** Each unbroken spell in which a team aloft has a boat within reach, but none that's help, is a clash: "No way off in rough water". A visit that has a drop-off or pickup in rough water doesn't get this one too.
2. **The 12 hours limit people too,** from when a team's first boat sails until the boat that last fetched it berths. More than 12 is a clash: "Team too long offshore". A stranded team doesn't get it, nor does one that goes out and home on the same boat, which "Too long at sea" covers.
3. **High-voltage and rope-access work need the turbine to themselves.** Two visits to one turbine clash if their teams differ, their jobs differ, their working hours overlap, and either job needs one of those skills: "Unsafe to share a turbine". Hours that only touch don't overlap, and transfers and waits don't count.
4. **Pickups that are due together go in the order they were placed.** Ending a job sooner puts its pickup first.
5. **A boat with no stop is told to stay in harbour,** by a sheet of its own, while its day stands issued as revision 2 or later. Otherwise it has no sheet.
6. **The browser's storage is enough for the record of revisions.** It has a limit: if it's cleared, full or damaged, or the browser is killed just after a save, a number can be used again.
7. **The midnight that ends the seventh day isn't on the days shown.** So while 12–18 April are shown, a forecast that begins at 00:00 on the 19th is refused. It's taken once Monday 12 is closed.
8. **The browser's storage is enough for the Log.** It has a limit: the storage holds about 5 MB, the Log grows by 0.6 MB a year at five visits a day, and nothing trims it. If the storage is cleared or damaged, the Log goes and the page is back at 12 April.
9. **Undo never gives back a withdrawn approval.** So after a slip is undone, the days that it withdrew have to be issued again, as new revisions. A forecast that Undo or Redo brings back withdraws the days that it breaks, like any other, and a message names them only afterward.
10. **Two boats may call at one turbine together, and nothing asks for rest between days.** Neither is a clash, and nothing points them out.
11. **After a failed save, a reload goes back to the last saved week,** even if one of its approvals has been withdrawn since.
12. **A sheet names the latest forecast,** even if its day's hours came from an earlier one.
13. **Weather that's made early fills its last hours from the last reading,** and nothing marks those hours.
14. **Commas alone can't reveal a decimal comma.** `2027-04-12 00:00, 1,5`, with its wind left out, is read as 1 m of waves and 5 m/s of wind. After a tab, `1,5` is refused.

## Using it

- **Planner.** Turbines are rows, jobs are bars and each boat is a line. Drag a bar or pull its end, or use the arrow keys. Try stretching Tuesday's gearbox inspection to 13:30, and see who waits. Select a bar to change its team, boats or day, or to split it. Point along the day for a roll call. When nothing is wrong, issue the day.
- **Weather.** The slider tries the weather arriving early, and changes nothing. The forecast's name, at the top right, changes the real one, to a bulletin or to lines that you paste. Undo takes that back, as it does an edit.
- **Close Monday,** or whichever day is first, is beside it. It asks what each job still needs, and rolls the days on. **Log** lists the closed days, newest first.
- **Jobs** shows how each job is spread over the week, and adds new ones. **Crews** moves technicians between teams.
- **Lost generation** compares the plan with copies that you've kept, and keeps it too if you switch to one. **Sailing sheets** has a sheet to print for each boat.

The Help button lists the limits and the keys, and can bring back the example.

## The rules that it keeps

1. Every technician is always ashore, aboard one boat or on one turbine.
2. A day can be issued exactly when it has no clashes and everyone ends ashore.
3. A changed forecast moves nothing that has been placed, and withdraws approval from the days that it breaks.
4. On an issued day, everyone aloft always has a boat within reach that could take them off.
5. On an issued day, nobody is offshore for over 12 hours.
6. A closed day's record never changes, and its date never comes back.
7. Closing a day changes no other day, except to remove a finished job's visits.
8. A day with visits never stands issued unless the forecast covers it.
9. Undoing a forecast gives back exactly the name and readings from before it, and redoing it those from after.
10. Each Undo takes back one change, newest first, whether to the plan or to the forecast.
11. Selecting a visit never changes the plan.
12. On an issued day, no boat is ever at sea in waves over 2.50 m.
13. Starting over takes no visit from a kept plan without saying so first.

A clash is a boat or a team that's needed in two places, a transfer in rough water, a boat at sea in waves over 2.50 m, too much wind for the work, a missing skill, a team of fewer than two, a team aloft with no boat within 15 minutes or with no way off, a boat or a team that's out for over 12 hours, a turbine that's unsafe to share, or visits on a day with no forecast.

**"Too rough to be at sea"** is a clash when the waves are over 2.50 m at any minute from a boat's sailing to its berthing, both included. There's one for each such boat, besides any other clashes, and it names the boat, the first such minute and the limit. It's one of the weather clashes.

**Dragging.** Only the pointer's own travel along the hours moves a bar or its end, and not the page's shifting or scrolling under it. A press that strays under 4 px sideways, however far up or down, only selects.

**Closing.** Only the first day shown can be closed, whatever its status. The form asks what each job visited that day still needs: none, or 30 minutes to 24 hours in steps of five. On an issued day it offers the job's work less that day's hours, which is none if nothing remains and otherwise at least 30 minutes. On any other it offers the whole. Her figure becomes the job's work, and a job that needs none goes, with its later visits, from the plan and from the kept plans. The day goes to the Log, and the next date joins the end as an empty draft with the usual crews. Closing can't be undone, and empties Undo.

**Her forecast** is a name and 2 to 400 lines such as `2027-04-19 06:00, 1.1, 7`. A line's three parts are separated by commas alone or tabs alone, though different lines may differ, and space at a line's ends is ignored. Times are whole hours, each 1 to 6 after the last, and clocks never change. Waves are 0 to 20 m and wind 0 to 60 m/s, rounded up to 0.01 and 0.1. Hours between lines are on the straight line, rounded down. One bad line refuses it all, as does having no hour on the days shown. Any forecast replaces everything from its first hour on, and leaves the earlier hours. The bulletins run from 12 April 00:00 to 19 April 00:00, and are offered until Sunday 18 is closed.

**A day is covered** if every hour has a reading, including both midnights. Otherwise it draws and prints no weather, lost generation leaves it out, and if it has visits, "No forecast" replaces its weather clashes. That clash and the empty weather band name the day's first hour that has no reading. Trying the weather early never changes which hours have readings: where the later one is missing, it takes the last before that.

**Undo** covers her last 200 changes, and not the issuing of a day. Using a forecast is one change, whether it's a bulletin, her own lines or "Make it the forecast". It takes its turn among the edits to the plan, and empties Redo as they do. A refused forecast, one that changes nothing, and moving the slider add no step, and leave Redo alone. When Undo or Redo brings back a forecast, a message names it, and it's saved. Closing a day, starting over, a reload and any change in another tab empty both.

**Starting over** keeps the dates, the Log and the revision numbers. It restores the example's jobs, the 06:00 bulletin, and the example's visits on the dates that are still shown. Jobs that she added go, and so do their visits in kept plans. Its question says that such jobs go, if there are any. It names each kept plan that would lose visits, and how many, and promises that kept plans stay only if none would.

Where the brief is silent, these were decided:

- A boat makes one trip a day, takes its calls in the order that they're due, and stands by where it last called. A drop-off has to be on time. A pickup may be 45 minutes late, which shows as a wait. So does any time aboard beyond a team's own passages and transfers.
- Either boat can be help for a team, which is aloft from the start of its drop-off to the end of its pickup. A team can change boats only by way of a turbine.
- The timeline and its roll call run from 05:00 to 21:00, so they miss the last five minutes of a boat that's home at 21:05. On a day so tangled that it runs past midnight, the hours count on from 24:00.
- A boat's own wave limit applies to transfers and to being help, and not to passages.
- "Too rough to be at sea" is marked on the visit that the boat is making for, or on the run home the last that it called at. A ring covers its first unbroken spell.
- Changing an issued day lapses its approval, until the change is undone. An approval that has been withdrawn never comes back, so the day has to be issued again, as a new revision. A day with no work can be issued too.
- A day that isn't issued still has sheets, which are stamped "Not for sailing". A sheet always shows the current forecast. If it runs over a page, each page has its boat, day and stamp.
- A pasted time may also be written 6:00 or 06:00:00. A tab beside a comma isn't space, so that line is refused. A reading that's over its limit before rounding is refused. Blank lines don't count toward the 400. Her text stays until it's used or the page is reloaded.
- A day with no visits can be issued without a forecast. Work on a day that isn't covered still counts toward finishing its job.
- The form for closing does nothing if the week has changed since it was opened, as by another tab.
- Each boat's name and both its times are always whole. If its trip is too short for them, they run on past its tick for berthing, or start sooner at the end of the day.
- A curve of waves or wind passes behind its figures, and leaves the top of its band above 3.2 m or 25 m/s.
- The roll call's turbine is red whenever its team has no boat that could take it off. That includes the minutes of a rough transfer, whose clash takes the place of "No way off".
- A forecast changes nothing if it leaves the same name, and the same reading or lack of one for each hour from the first day shown on. Hours of closed days don't count, and those after the seventh day do.
- Starting over is a change of plan and forecast like any other, so revision numbers carry on, but it can't be undone. It does nothing if its question has stopped being true by the time she agrees, as when another tab keeps a plan. A visit whose job she has already deleted isn't counted as lost.
- A tab that has missed another's change catches up when it's next used, and says so. What was asked of it isn't done.
- Lost generation supposes that every visit goes ahead, even one that clashes. A turbine is stopped while it's worked on, and a fault lasts until its job has had all its hours. Two teams on a job both count.

## What's proved

These hold for every plan and forecast. They're about the functions in site/src/rules, for calls that return, and it isn't proved that those never panic. The page around them is only tested: that it calls them with the right values, changes the week in no other way, saves it, and shows their answers. That includes each message, and the stamp on a sheet.

A *stop* is a boat's call at a turbine, to drop off or pick up one team. Its *transfer* takes 15 minutes.

- **Stops.** Each stop is for a visit that was placed, and is made by the boat that was chosen for it. However tangled the plan, each team begins a transfer where its last one left it, no team or boat is in two transfers at once, a boat has time to steam between stops, and nobody is fetched before their job ends. Stops are worked out in the order that they're due, and each is as soon as the earlier ones allow. It's only tested that no stop is left out when it could be made, and the rules below take the stops as given.
- **Routes.** At every minute, a boat's route has it where its stops put it: in the harbour, standing by, steaming straight to the next, or alongside for a transfer. A passage takes its distance at 400 m a minute, rounded up to five minutes.
- **Whereabouts.** A roll call has each technician in exactly one place, which is where their team's latest transfer left them. If their team has stops, they're ashore only before its first boat sails, and once the boat that last fetched it is home. Their place changes only by a step on or off a boat that's alongside.
- **Issuing.** A day can be issued exactly when all of these hold:
  - It's one of the days shown. If it has visits, each hour has a reading, including both midnights.
  - Each team reaches each of its jobs on time and is fetched within 45 minutes of the end. It has at least two people, and one has the skill.
  - No transfer is in waves over that boat's limit, and no boat or team is out for over 12 hours.
  - The waves are at most 2.50 m at each minute from a boat's sailing to its berthing, both included.
  - At each minute aloft, the wind is within the work's limit, and some boat is both within 6 km and within its own wave limit.
  - No two teams work at once on different jobs on one turbine, if either job needs high voltage or ropes.
  - Everyone is ashore by 21:05, which is the latest that those limits allow a boat to be home.

  Between hourly readings, the weather is on the straight line, rounded down. The figures for the wind limits, and for each boat's own wave limit, are only tested.
- **On a day that can be issued,** each job's technicians are on its turbine for all its hours. Anyone on a turbine has a boat within reach that could take them off. Anyone offshore is ashore for good within 12 hours. Whenever the waves are over 2.50 m, both boats are in the harbour and everyone is ashore.
- **Approvals.** A day that stands issued could be issued now, whatever has been edited, forecast, closed or loaded since. Until the day is closed, its revision number never goes back or comes to stand for another plan, and a withdrawn revision is never valid again. Issuing gives revision 1 the first time, the same one if the day stands issued, and otherwise the next. It changes nothing else, and a refusal changes nothing at all. Loading keeps each revision number, and each approval that's still safe.
- **Closing.** Only the first day can be closed, and it's refused only if the answers don't match the jobs on the form. A refusal changes nothing. The dates move on by one, and the forecast is left alone. Which jobs the form lists, and what it offers, are only tested.
  - The Log records the day's status and visits as they stood, and her answers. That record never changes, and its date is never shown, visited, issued or recorded again.
  - A job leaves the list, or loses its later visits, only if she said that it needs no more work. That it does then go is only tested. A job that needs more takes her figure, and the rest are unchanged.
  - Every other day keeps its crews, its revision, and its other visits in their order. The form names just the days that lose a visit, and the rest keep their status.
- **Kept plans** move on to the days shown, and gain no visit by a closing. It isn't proved that they keep their visits, and they do leave out those for any job that's no longer on the list, as after starting over.
- **Forecasts.** On the days shown and after, a new forecast replaces every hour from its first on, and leaves the earlier hours. Reading the pasted lines is only tested.
  - It leaves the plan identical. Afterward, a day stands issued exactly if it did before and could still be issued.
  - It withdraws a revision exactly if the day, as it was issued, is now unsafe, even if the day has been edited since. The warning beforehand names just those days.
  - When the weather is tried early, the same hours have readings, and each takes the later hour's if that has one. What it takes otherwise is only tested.
  - The missing hour that's named for a day is its first with no reading.
- **Undo.** Undoing a forecast that has just been used gives back exactly the one from before, and Redo the one from after. After any two changes, two Undos go back through them, newest first, and two Redos come forward again. A change empties Redo, and what changes nothing leaves Undo and Redo alone. Neither gives back a withdrawn approval. When one brings back a forecast, a day stands issued exactly if it did before and could still be issued. It's only tested that the plan comes through each step whole, that longer runs work, and that Undo is emptied when it should be.
- **Splitting.** A visit of an hour or more that's split to another day becomes two halves, to within five minutes. Both have its job, team, boats and start. Any other split changes nothing. Every job keeps its placed hours, and no other visit, job or team changes.
- **Other edits.** Adding, changing or removing a visit leaves the others alone. Moving a bar keeps its length. Moving a technician moves nobody else, and changes no other day. Each visit and each new job has an id of its own, and deleting a job takes just its own visits.
- **Sheets.** A boat that has a stop has a sheet, with its times of sailing and berthing, and between them each stop's time and turbine, in order. Which team is dropped off or picked up, the head counts, the weather and the list of technicians are only tested. A boat with no stop has a sheet exactly if the day is issued as revision 2 or later, and that sheet has no movements or passengers.
- **Starting over** happens only after a yes, which rests on Stet's experimental model of a page. The list that its question is made from has exactly the kept plans that would lose a visit beside the example's jobs, each with how many it would lose. Which visits a kept plan shows, the count of her jobs, the wording, and what starting over replaces and keeps are only tested.

## What's checked as it runs

A saved week is checked as it's loaded. If it can't be read, has hours outside the working day, has two visits with one id or a visit on a day that isn't shown, or has a Log that doesn't lead up to its first day, the page says so and shows the example. An approval for a day that couldn't be issued now is withdrawn for good, and the page says that today's rules don't allow it. It names the forecast only for a rough transfer, too much wind or a day that isn't covered, which no version of the page has allowed. If the kept plans can't be read, Lost generation says so.

A week that was saved before days could be closed opens as 12–18 April. That older page can't read what this one saves, so reload any tab that still has it open.

## What's only tested

Everything else, including lost generation, the suggested placings, which clash is named, its times and its wording, what a withdrawal is put down to, and all that's drawn.

- **Issuing** is compared with a separate plain model that has its own limits and works out its own stops. The generated days fall on any weekday, at any five minutes, with shuffled teams, every kind of work, squalls that pass, and missing hours. A tally makes sure that they meet every reason for refusal.
- **Approvals** are compared with a plain ledger, through generated edits, forecasts and reloads. Random runs of the page's own buttons do the same for one day, with Undo and starting over.
- **Undo and Redo** are compared with a plain list of what has been saved, through random runs of the page's own edits, forecasts, issuing and a closing.
- **Rolling days** are compared with a plain diary, through generated visits, issuing, short and late forecasts, closings and reloads.
- **The question before starting over** is compared with what each kept plan holds before and after, through random runs that add and delete jobs, keep plans and close days.
- **Pasted lines** that are generated give back their own readings and the line between them. Rounding is tried on every thousandth of a metre, and separators on every run of up to three commas, tabs and spaces.
- **Who waits** aboard, how each team's day ends, and who's too long offshore, are compared with a roll call through the day.
- **Lost generation** is compared with a plain model, which shares its power curve.
- **Sheets** for generated days are read as a master would, ticking off the manifest against each head count.
- **Printing.** test/printed_sheets.mjs prints the built page to PDF, on A4 and Letter, and reads back each page. It checks the page breaks, the stamps, that no row is lost, that the screen's controls are left off, and that dark mode changes no ink. It reads text, so it wouldn't see two things overlap.
- **Clicks and drags** are tried on each part of a bar, while the window changes size. test/slipped_clicks.mjs tries them with a scroll bar that takes up room.
- **The page.** Tests work each screen and read back its figures and drawings. They include interrupted drags, two tabs, a tab that's out of date, damaged storage, two weeks that older pages saved, the keyboard and a phone's width. They measure that no table cell or label of rough water is cut off, and that the boats' times are whole and apart. test/stranded_warnings.mjs compares pictures, to see that no boat's line shows through "Could be stranded", and test/storm_figures.mjs does the same for a storm's curves and their figures.

## The code

site/src/rules has the rules, with no vars or views. Start with sailing.stet, clashes.stet and week.stet. A day is a date, and a plan says which seven it shows. safety.stet and course.stet say what those are proved against, and are never run. site/src/state has what the page remembers, and site/src/views draws it.

Loading a week runs the review, so a change to the review's code or types counts as a change to saved data. `stet check` then takes minutes, until `stet accept` has recorded it.

It uses Stet's look, data_table, sortable, undo, icons, dialog, toasts, tabs, menus, tooltips and shortcuts. These parts might have fitted, and were left:

- panes, since the page scrolls as a whole and the side panels go under the timeline on a narrow screen.
- zoomable, since dragging the timeline moves bars, and a whole day already fits a desktop window.
- combobox, since each choice is from a short fixed list or a run of times, which a plain select does well.
