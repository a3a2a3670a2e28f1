# Offshore Crew Day Planner

A web page for laying out a week of offshore turbine jobs around the two boats that drop off and collect each team, and for seeing where anyone could be stranded. It has no server, and saves in the browser. The farm, its crews, its limits and its week in April are all invented. It's written in Stet, whose pages are experimental, and it has been tried only in Chromium.

    stet run --watch    # serves the page, and needs Node 22.15 or later
    stet test           # some tests need Chromium
    stet prove

## Using it

- **Planner.** Turbines are rows, jobs are bars and each boat is a line. Drag a bar or pull its end, or use the arrow keys. Try stretching Tuesday's gearbox inspection to 13:30, and see who waits. Select a bar to change its team, boats or day, or to split it. Point along the day for a roll call. When nothing is wrong, issue the day.
- **Weather.** The slider tries the weather arriving early, and changes nothing. The bulletin at the top right changes the real forecast.
- **Jobs** shows how each job is spread over the week, and adds new ones. **Crews** moves technicians between teams.
- **Lost generation** compares the plan with copies that you've kept. **Sailing sheets** has a sheet to print for each boat.

The Help button lists the limits and the keys, and can bring back the example week.

## The rules that it keeps

1. Every technician is always ashore, aboard one boat or on one turbine.
2. A day can be issued exactly when it has no clashes and everyone ends ashore.
3. A changed forecast moves nothing that has been placed, and withdraws approval from the days that it breaks.

A clash is a boat or a team that's needed in two places, a transfer in rough water, too much wind for the work, a missing skill, a team of fewer than two, a team aloft with no boat within 15 minutes, or a trip of over 12 hours.

Where the brief is silent, these were decided:

- A boat makes one trip a day, takes its calls in the order that they're due, and stands by where it last called. A drop-off has to be on time. A pickup may be 45 minutes late, which shows as a wait.
- Either boat counts as help for a team aloft. A team can change boats only by way of a turbine.
- The wave limits apply to transfers, and not to passages.
- Changing an issued day lapses its approval, until the change is undone. An approval that a forecast has withdrawn never comes back, so the day has to be issued again, as a new revision. A day with no work can be issued too.
- A day that isn't issued still has sheets, which are stamped "Not for sailing". A sheet always shows the current forecast.
- Undo covers the plan, and not the forecast or the issuing of a day.
- Lost generation supposes that every visit goes ahead, even one that clashes. A turbine is stopped while it's worked on, and a fault lasts until its job has had all its hours. Two teams on a job both count.

## What's proved

These hold for every plan and forecast. They're about the functions in site/src/rules, for calls that return. It isn't proved that those never panic.

- **Whereabouts.** A roll call puts each technician in their own place and in no other. However tangled the plan, each team begins a transfer where its last one left it, no team or boat is in two transfers at once, a boat is given its passage time between stops, and nobody is fetched before their job ends. Working out the place at a given minute from those stops is only tested, and so are the passage times.
- **Issuing.** A day is issued exactly when its review finds no clash and no stranded team, and a refusal changes nothing. A day whose status is issued could be issued now, whatever has been edited, forecast or loaded since.
- **What the review can't miss.** If it finds nothing, each team reaches each of its jobs on time and is fetched within 45 minutes of the end. It has two people and the skill. No transfer is in waves over that boat's limit. At each minute aloft, the wind is within the work's limit and a boat is within 6 km. Working out a boat's position, distances, and the weather between readings is only tested. So are the 12-hour limit, the last run home to the shore, and that a safe day is never refused.
- **Forecasts.** A new one leaves the plan identical. Afterward, a day is issued exactly if it was before and could still be.
- **Small things.** Moving a bar's hours keeps their length, two halves add up to the whole, and moving one technician moves nobody else. The page calls `start_over` only after a yes, which rests on Stet's experimental model of a page.

## What's only tested

Everything else, including lost generation, the suggested placings, the sheets, and all that's drawn. Generated days are compared with a separate plain model, for timing, waves, reach and trip length. They also check that people only step on or off a boat that's alongside, and end ashore unless they're stranded. Page tests work each screen and read back its figures and drawings. They include interrupted drags, two tabs, damaged storage and a phone's width. The printed layout has been looked at on screen, but has no test.

## The code

site/src/rules has the rules, with no vars or views. Start with sailing.stet, clashes.stet and week.stet. site/src/state has what the page remembers, and site/src/views draws it.

It uses Stet's look, data_table, sortable, undo, icons, dialog, toasts, tabs, menus, tooltips and shortcuts. These parts might have fitted, and were left:

- panes, since the page scrolls as a whole and the side panels go under the timeline on a narrow screen.
- zoomable, since dragging the timeline moves bars, and a whole day already fits a desktop window.
- combobox, since each choice is from a short fixed list or a run of times, which a plain select does well.
