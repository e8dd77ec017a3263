# School Day Around Prayers

At an Indonesian boarding school, prayers follow the sun while lessons follow the clock. This page
fits a routine around the school's own prayer table, shows it on a day dial and a band for the whole
year, and prints bell sheets that change as seldom as they can. It has no server, and saves in the
browser. It's written in Stet, whose pages are experimental.

    stet run --watch    # serves it at http://127.0.0.1:8080
    stet release        # writes the site to site/dist

## Using it

1. **Prayer times.** Paste a table with a line for each date, or open a CSV file. Set the minutes
   that are kept for each prayer, and correct Ramadan's dates once they're announced.
2. **Day and year.** Tie each activity to the clock or to a prayer, and say whether it may shorten.
   "Vary on Fridays" and its like give one kind of day its own copy. Drag along the band to see any day.
3. **Sleep and clashes.** Choose the sleep that's needed, and see the dates that fall short of it,
   and any activity that there's no room for.
4. **Bell sheets.** Choose a leeway, which is how far a bell may be from a day's ideal time, and print.

The dial, the band and the sleep figures all go by the printed bells.

## The rules, and how each is checked

These are proved, for any table and routine, of the plan that the page draws from (site/src/rules):

- **Prayer times are never moved.** Each day has the times in its row of the table. Reading the
  pasted text into that table is only tested.
- **No activity overlaps a prayer's reserved time,** on any date that its sheet covers. A prayer has
  the minutes that were chosen, unless they run into a neighboring prayer's. Telling which
  dates are Fridays or in Ramadan is only tested.
- **An activity that takes place keeps its tie and its length,** or shortens no further than it may.
  Choosing which activities fit, their order and their ideal times is only tested, and so is listing
  those that are left out.
- **Each day adds up to exactly twenty-four hours** of prayers, activities, free time and sleep, with
  no gap and no overlap.
- **Every date that falls short of the chosen sleep is listed,** and no other. Adding up a day's rest
  is only tested.
- **No division of the dates has fewer bell sheets,** given each day's activities, their order, their
  limits and their ideal times. Those come from the step above that's only tested, as does passing
  on the chosen leeway.

The proofs say nothing of a calculation that panics. What's drawn and printed, the editing, saving,
undo and backups are only tested, mostly against a ten-day school that was worked out by hand.

## Where the brief was silent

- A night runs from a date's last activity or prayer to the next date's first, so there's no activity
  for sleep. The table's last night borrows that date's own morning.
- When time is short, what's tied to the clock comes first, and then what's higher in the list. An
  activity is never split, and doesn't cross a prayer or midnight. One that can't fit is left out,
  and listed.
- Ramadan is estimated by the arithmetical Hijri calendar. Tarawih is on the night before each fast,
  so the eve of Ramadan and its last day often have a sheet each.
- A table has up to two years of dates, day first and with none missing, and adhans from 01:00 to
  21:00. A doubtful line is refused. A time that jumps is pointed out, and kept.
- The example table is a rough calculation for Jombang, and isn't for praying by.

## Stet's parts

The page uses the starter's look, data_table, sortable, undo, uploads, icons, tabs, toasts and dialog.
It leaves out tooltips, since the dial's face names what's pointed at, and range_slider, since an
activity's two lengths are easier to type. The day's list is a plain list in two columns, and the
reserved minutes are a form, so neither is a data_table.
