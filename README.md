# School Day Around Prayers

At an Indonesian boarding school, prayers follow the sun while many lessons follow the clock. This
page lets the school's head fit a daily routine around the school's own prayer table. It shows the
result on a day dial and a band for the whole year, and prints bell sheets that change as seldom as
they can. It has no server, and saves in the browser. It's written in Stet, whose pages are
experimental.

    stet run --watch    # serves the page at http://127.0.0.1:8080
    stet release        # writes the site to site/dist

## An example

A first visit shows an example school. Its table is a rough calculation for Jombang, and isn't for
praying by. These steps replace that table and print a sheet, and site/src/readme.tests follows them.

1. Press "Paste your own", and paste these lines into the box:

       Tanggal Subuh Dzuhur Ashar Maghrib Isya
       01/11/2027 03:44 11:18 14:34 17:30 18:41
       02/11/2027 03:44 11:18 14:34 17:30 18:41
       03/11/2027 03:43 11:18 14:35 17:30 18:42

   The page reads them back: "3 days, 1 November – 3 November 2027. The first has Subuh 03:44, Dzuhur
   11:18, Ashar 14:34, Maghrib 17:30, Isya 18:41." Press "Use this table".
2. Open "Sleep and clashes". It says "Short of 7 h on 3 dates. The least is 6 h 40 min, on Mon 1 Nov
   2027."
3. Open "Day and year", press "Ready for bed" in the routine, and set "Starts at" to 20:40. The day
   now says "Sleep that night: 7 h, with rest".
4. Open "Bell sheets", and press "Print sheet 1". Under the school's name, it has these lines:

       1 November – 3 November 2027
       Bell sheet 1 of 1
       Saturday to Thursday
       03:10–03:30     Wake and tahajud
       03:43 to 03:44  Subuh
       04:10–05:10     Qur’an recitation
       05:10–05:50     Bath and chores
       06:15–06:45     Breakfast
       07:00–09:20     Morning lessons
       09:40–11:08     Late-morning lessons
       11:18           Dzuhur
       11:43–12:13     Lunch
       12:13–12:58     Qailulah nap
       13:30–14:20     Afternoon lessons
       14:34 to 14:35  Ashar
       14:55–15:55     Kitab kuning
       16:20–17:20     Sport and bath
       17:30           Maghrib
       17:50–18:35     Tahfiz
       18:41 to 18:42  Isya
       19:05–19:30     Dinner
       19:30–20:40     Evening study
       20:40–20:55     Ready for bed
       20:55           Lights out

## What is proved, and what is only tested

The promises in the brief, SPEC.md, are proved for any table, routine and calendar.

- **Entered prayer times are never moved.** Each day has the times in its row of the table.
- **No activity overlaps the time that's reserved for a prayer,** on any date.
- **Each day adds up to exactly twenty-four hours** of prayers, activities, free time and sleep, with
  no gap and no overlap.
- **Every date that falls short of the chosen sleep is listed,** and no other.
- **No fewer bell sheets would do,** given each day's activities, their order, the times that suit
  that day best, and how far the head lets a bell be from those.

So is each rule below that begins with **Proved**. The others are only tested, mostly against a
ten-day school that was worked out by hand, or are limits that the page doesn't check. In particular,
these are only tested: reading the times and dates of a paste, estimating Ramadan, choosing the order
and the times of a day's activities, rounding the bells, editing, saving, Undo and backups.

The proofs are about the plan that the page draws from. Drawing it and writing it as text are only
tested, as are the totals by kind, and telling sleep from free time on the dial. The proofs say nothing
of a calculation that panics. They rely on the limits in the types, such as that a day's five times are
in order, and those are checked whenever a saved school or a backup is read. To read the claims, start
at `plan_year` in site/src/rules/year.stet.

    stet prove --thorough && stet test --thorough --scripts
    slow/plant_mistakes.py    # plants mistakes in a copy, and sees that each is caught

## The rules

A **bell** is an activity's start and end on a printed sheet. The dial, the band and the sleep figures
all go by the printed bells. The rules use three more terms.

- A date's **ideal times** are those that its activities would have if it had a sheet to itself.
- The **leeway** is how far a bell may be from its ideal time. The head chooses it under "Bell sheets".
- Special days, such as exams, have sheets of their own, and all other sheets are regular. A special
  sheet's **usual sheet** is the last regular one that begins before it.

### Pasting a prayer table

Paste a line for each date, or open CSV files, which go one under another. A table has up to two years
of dates, written day first and with none missing, and adhans from 01:00 to 21:00.

- **Proved:** a paste that's accepted gives one row for each line that has a readable time, in order,
  made of that line's own times.
- A time that jumps by more than three minutes from the day before is pointed out, and kept.
- The apostrophes of 'Ashar and Isya' are passed over, and so are ‘, ’ and `` ` ``. Nopember and
  Pebruari, and their short forms, are months wherever the others are.
- A row that gives only its day takes its month from the last title above it. A title is a month's
  name and year with no day just before them, such as "Januari 2027". A whole date, such as "Dicetak
  25 Oktober 2027" or "Periode 1 - 30 November 2027", gives no month. Any number from 1 to 31 is taken
  for a day there, whatever punctuation is around it.
- A line with no readable time is taken for a title or a note. But it's refused if it looks like a
  row, because it has a row's worth of numbers, or the date just before or after the table.
- Headings over a row are refused if they name two or more columns, but miss a prayer or name one
  twice. No list has every spelling. So if a row has more times than the headings that were
  understood, the message gives their line, names them, and says to rename or delete the other columns.
- A row is refused if it has no date, a missing or extra time, or its date or its prayers out of
  order. It gets one message, about its headings, or else its date, or else its times.
- The first row is refused if its date is in doubt, since the rest follow on from it. That's so if it
  has two dates. If it gives only its day, it's also so when it has another number, or when another
  month or a Hijri one is named on or above it.
- With no headings, a row is refused unless it's in the Ministry's order: perhaps Imsak, then Subuh,
  perhaps sunrise and Dhuha, and the other prayers.
- Dzuhur has to be from 10:00 to 14:00. The prayers also have to be spaced as in Indonesia, with Subuh
  seven or eight hours before Dzuhur and Maghrib about six after it, unless the row has just five
  times under their headings. A calculated year for each of five places, from Sabang to Rote, is
  tested to be accepted.
- A CSV file has to be UTF-8. One in UTF-16, or in Windows-1252 with a character such as °, is refused
  as not a text file. Copy its cells and paste them instead.

Some wrong tables can't be told from right ones. So paste headings and full dates, or check the dates
and the first row that are read back before pressing "Use this table".

- With no headings, Imsak in place of Subuh makes Subuh ten minutes early.
- Under one month's title, a column that counts the rows from 1 is taken for that month's days.
- "Jadwal Sholat 11/2027" gives no month. If "Dicetak Oktober 2027" or "25 bulan Oktober 2027" is
  under it, the rows are taken for October's.
- Below the first row, a line that gives no month is passed over. So "Periode 16 - 30 November 2027"
  after 15 October's row leaves the next rows in October.

### Prayers, Fridays and Ramadan

Under "Prayer times", the head sets the minutes that are reserved for each prayer. Ramadan is estimated
by the arithmetical Hijri calendar, and its dates can be corrected there once they're announced.

- **Proved:** a prayer has the minutes that were chosen, unless they run into a neighboring prayer's.
  Jumu’ah's are used on a Friday, and Tarawih's on the night before each fast.
- **Proved:** the rows' dates follow on from the first, and a row is a Friday, a fast or the eve of one
  just when its date is, going by the estimated or corrected Ramadan.

### Fitting the activities into a day

Under "Day and year", each activity is tied to the clock or to a prayer, and may be allowed to shorten.
Drag along the band to see any day.

- **Proved:** an activity that takes place keeps its tie and its length, or shortens no further than
  it may. It's never split, and doesn't cross a prayer or midnight. One that's tied to the clock stays
  within its own times, and if a prayer falls in them, on the longer side (the earlier, if they're
  equal). One that's tied to a prayer stays between that prayer and its neighbor, outside its pause.
- An activity that's tied to a prayer goes as near to that prayer as it can.
- Activities are fitted in one at a time: those on the clock, and then the rest, each from the top of
  the list. Those that may shorten do so to let another in, and get their minutes back in that order.
- In the order of the day, an activity after a prayer goes by its earliest start, and one before a
  prayer by its latest end. One on the clock goes by the middle of what the prayers leave it, rounded
  down. Those that are level go in list order.
- An activity shortens, if it may, to keep its place in that order. If it still can't fit, it's tried
  at each later place, and then at each earlier one. So if Isya's time ends at 19:10 and there's a
  10-minute snack at 19:30, 75 minutes of study after Isya starts at 19:40. If the study may shorten to
  20 minutes, it runs from 19:10 to 19:30 instead.

### Clashes

An activity clashes on a date if it has no room or is moved. "Sleep and clashes" lists each run of such
dates. A run goes on over any date when its activity isn't due, such as a holiday or one that drops it.

- An activity has **no room** if it fits at no place among those that were fitted before it, even with
  everything at its shortest. Those are never reordered or dropped for it. So with an hour free on
  each side of a lesson, activities of 20, 20, 40 and 40 minutes lose the last one, though 20, 40, 20
  and 40 all fit. Drag the list into another order to try it.
- **Proved:** an activity that's due takes place once, or is listed as having no room, on just the
  dates when it's left out. It's never left out while the day has enough free time where it may be.
  One that isn't due stays away.
- An activity is **moved** if it's tied to a prayer, and runs out of the order of the day with any
  that was fitted in before it, as the study at 19:40 does. One that's on the clock, only shortened or
  left out isn't moved. One that's level with an activity on the clock is first tried after it, so if
  it's the higher in the list, it can be moved without being short of room.
- A move is marked in the day's list, and its date counts as a clash on the band and in the tab's
  number. The printed sheets don't mark it.
- **Proved:** every move that's found is listed, on just its own dates, and never as "no room" too. One
  kind is always found: an activity goes past one on the clock that's set wholly beyond its prayer and
  pause, as when a study that's tied to Isya runs after "Ready for bed".

### Kinds of day, and reordering their lists

There are four kinds of day: ordinary days, Fridays, Ramadan days and Ramadan Fridays. Each has a
button, which goes to the nearest such date that isn't a holiday, if there is one. "Vary on Fridays"
and its like give one kind its own copy of an activity, which is then a separate activity.

All four take their order from one routine. An activity that's dragged in one kind's list **passes**
the rows that it goes by, on each kind of day when both take place.

- Every kind on which it passed nothing keeps its order, if one order for the whole routine allows
  that. Otherwise each does if it can along with those before it, in the order that's given above.
- On a kind where it did pass something, it goes no further than it has to, and the others keep their
  order if they can. Dragging it back needn't restore that kind's order, but one Undo takes back the
  whole move.
- **Proved:** a move never loses or repeats an activity. For a move in a kind's list, a message is made
  just when another kind's order has changed.
- The page shows that message, which names each such kind, as in "The order changed on Fridays too."
  A calendar entry's own list shows every kind at once, so a move there has no message.

### Holidays and special days

An entry under "Calendar" has a name, a first date and a last date, and is a holiday or special days.
Choose an entry to edit it. Special days can drop any of the routine's activities and add their own,
which can also be edited beside the dial, on any of their dates.

- **Proved:** entries are in date order, and no two share a date. One is refused just when its name is
  blank, its dates are backwards or it shares one, and then the calendar is unchanged.
- **Proved:** a holiday has its prayers and no activities. A special date has its entry's own, fitted
  as if they stood at the top of the list, and then those of the routine that aren't dropped. It keeps
  the reserved times that it would have had. Any other date has the routine.
- **Proved:** an entry never changes the activities or ideal times of a date outside it.
- An entry can still move other dates' bells within the leeway, since its own dates no longer have a
  say in them, and can change the sheets' dates and numbers. The page doesn't say when that happens,
  so after changing the calendar, check any regular sheet that's already on the wall.
- What's dropped stays dropped when it's edited, reordered, varied or backed up. Two variations of an
  activity are dropped or put back one at a time.
- **Proved:** a new activity never takes over the drop of one that was removed.
- An entry can be changed from one kind to the other. As a holiday it keeps what it dropped and added,
  unused, in case it's changed back.
- Entries keep their dates whatever table is pasted. One that's wholly or partly outside the table is
  kept, and marked so.

### Sleep

The head chooses the sleep that's needed, and whether activities of the kind Rest count toward it.
There's no activity for the night's sleep itself.

- **Proved:** a date's sleep is the night from its last activity or prayer to the next date's first. If
  rest counts, the rest from that date's Subuh to the next is added. So rest before Subuh is counted
  once, in the night that began the date before.
- **Proved:** a night that begins on a holiday or before the table isn't counted or listed, and nor is
  the rest in it. The night before a holiday in the table ends where Subuh's reserved time begins.
- That's only tested for a holiday that begins just after the table. A night that isn't counted isn't
  charted either.
- **Proved:** the table's last night ends when the next date's routine would begin, going by the
  calendar and by the last date's prayer times. If the last date's would begin then too, it ends at
  that date's printed bell, even if the next is a special day. Its rest before Subuh is taken from the
  next date's ideal times, leaving out any minutes before the night's end, which it has already.
- Students don't go back to bed. A 15-minute watch at 01:00 ends the night, and the hours until Subuh
  are free time. To have them count, leave the watch out, or fill them with Rest and let that count.
- Leeway can cost sleep, since sheets are chosen without regard to it. The example for 2027 has 101
  short nights with no leeway, and 123 with 15 minutes. For more sleep, choose less leeway, and so more
  sheets.

### Bell sheets

A sheet has one column for its Fridays, and one for its other days. Beside each leeway, the page says
how many sheets it would take.

- **Proved:** a holiday is on no sheet, and every other date is served by exactly one. A sheet serves
  only regular dates, or only one entry's. It begins and ends on dates that it serves, and runs as long
  as it can. All the sheets are numbered by their first dates.
- **Proved:** every bell is within the leeway of its ideal time.
- **Proved:** a sheet is true of every date that it serves. That date's column has all of its
  activities, by their names and at their times, and no others. Each adhan, and lights out, is within
  the range on its line, and whatever has no room is named.
- The lines are in order and don't repeat, a range is no wider than it need be, and nothing else is
  said to have no room. A special sheet has its entry's name.
- **Proved:** a sheet names as exceptions the entries of all the other dates that it spans, and none
  that has a date that it serves.
- The exceptions run on in one paragraph, with one "Except" and semicolons between them. So the
  example's sheets fit on A4 with Libur Ahad each Sunday. A sheet that's too long even so runs over.
- On a regular sheet, a ● marks each bell that has changed since the last regular sheet that had that
  column.
- A sheet ends whenever the activities differ at all, and that isn't pointed out. One that only just
  fits comes and goes, so a Tahfiz of 44 minutes that may not shorten takes the example from 12 sheets
  to 50. Let it shorten, or make it shorter. A Ramadan variation starts a new sheet even if it's
  unchanged, so remove it and put the original back on those days.
- Because of Tarawih, the eve of Ramadan and its last day often have a sheet each.
- Each regular sheet is timed afresh, so it may move bells that could have stayed. The example's sheet
  for 7 February is needed only for Tarawih, yet it moves four earlier bells by 1 to 5 minutes.

### The usual bells on special days

Each column of a special sheet is compared with the same column of its usual sheet, whose bells are the
**usual bells**. An entry **leaves an activity alone** in a column if, on each of that column's dates,
it takes place with the ideal times that it would have without the entry.

- **Proved:** an activity that's left alone starts and ends as its usual bell does, if it has one. That
  is given up only if keeping it would break a rule above, such as a reserved time, a tie or any bell's
  leeway, or would cost a usual bell earlier in the day.
- The other activities are timed around those, and one that may shorten does so, within the leeway, to
  let a usual bell stay. An activity whose usual bell is given up is timed like the others.
- The usual sheet wasn't made for the special dates. So even an entry that changes nothing can lose a
  usual bell, such as one that's a minute beyond the leeway.
- With no usual sheet, or no such column on it, a column is timed by its own dates.
- **Proved:** the step that keeps the usual bells changes no regular sheet's bells, and no sheet's
  number or dates.
- **Proved:** on a special sheet, an activity has a ● just when the usual column doesn't have it with
  the same start and end. With no usual column there's no ●. An activity that the entry adds is never
  the usual one, even with the name and times of one that it drops.
- If a special sheet has a ●, its footer gives the usual sheet's number. Keeping the usual bells
  changes no regular sheet's marks.
- Lights out and the adhans are never marked, and what's dropped has no line. So a sheet that only
  drops the evening's activities has no ● and no note. Compare it with the usual sheet.

### Saving, Undo and names

- Opening a backup and "Start over from the example" each replace the table, the routine and the
  calendar.
- **Proved:** the step that replaces them is taken only after a yes to a question.
- "Use this table" doesn't ask. Undo takes back a new table, a backup or a fresh start, but not after a
  reload or a change in another tab.
- Text in the paste box isn't saved, and opening a CSV file replaces it.
- A name may be in any script. One that runs from right to left doesn't disturb the words and numbers
  beside it, on paper or on the screen. An activity with a blank name is shown as "Unnamed activity".

## Working on the code

The rules are in site/src/rules, and the views are in site/src/views. A view draws each name with
`Name`, and a rule that joins one into plain text calls `isolated`.

The page uses Stet's starter look, data_table, sortable, undo, uploads, icons, tabs, toasts and dialog.
It leaves out tooltips, since the dial's face names what's pointed at, and range_slider, since an
activity's two lengths are easier to type. The day's list is a plain list in two columns, and the
reserved minutes and an entry's drops are forms, so none of them is a data_table.
