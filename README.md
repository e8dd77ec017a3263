# School Day Around Prayers

At an Indonesian boarding school, prayers follow the sun while lessons follow the clock. This page
fits a routine around the school's own prayer table, shows it on a day dial and a band for the whole
year, and prints bell sheets that change as seldom as they can. It has no server, and saves in the
browser. It's written in Stet, whose pages are experimental.

    stet run --watch    # serves it at http://127.0.0.1:8080
    stet release        # writes the site to site/dist

## Using it

1. **Prayer times.** Paste a table with a line for each date, or open CSV files, which go one under
   another. Set the minutes that are kept for each prayer, and correct Ramadan's dates once they're
   announced.
2. **Day and year.** Tie each activity to the clock or to a prayer, and say whether it may shorten.
   "Vary on Fridays" and its like give one kind of day its own copy. Drag along the band to see any day.
3. **Calendar.** Add holidays and special days. Choose an entry to edit it, and for special days, to
   drop activities and add its own. Those can also be edited beside the dial, on any of its dates.
4. **Sleep and clashes.** Choose the sleep that's needed, and see the dates that fall short of it,
   and any activity that's moved or that there's no room for.
5. **Bell sheets.** Choose a leeway, which is how far a bell may be from a day's ideal time, and print.

The dial, the band and the sleep figures all go by the printed bells.

"Start over from the example" and opening a backup replace the table, the routine and the calendar,
so they ask first. "Use this table" doesn't ask. Undo takes back any of them, but not after a reload
or a change in another tab. Text in the paste box isn't saved, and opening a CSV file replaces it.

## The rules, and how each is checked

These are proved, for any table, routine and calendar, of the plan that the page draws from
(`plan_year` in site/src/rules/year.stet, and the files beside it). Each says where its proof stops.

A date's **ideal times** are those that its activities would have if it had a sheet to itself. Several
rules go by them. Choosing them is only tested, as are the order of the day and which activity gives
way when time is short.

- **Prayer times are never moved.** Each day has the times in its row of the table. A paste that's
  accepted gives one row for each line that has a readable time, in order, made of that line's own
  times. Reading a time, choosing which is which prayer's, choosing the dates and refusing a doubtful
  line are only tested, so check the dates and the first row that are read back.
- **The rows' dates follow on from the first,** and a row is a Friday, a fast or the eve of one just
  when its date is. The estimate of when Ramadan begins, and which day of it a date is, are only tested.
- **Each date has the activities that the calendar gives it.** A holiday has none. A special date has
  its entry's own, and then those of the routine that aren't dropped. Any other has the routine.
- **An entry never changes the activities or ideal times of a date outside it.** It can still move
  that date's printed bells, within the leeway, and change the sheets' dates and numbers.
- **No activity overlaps a prayer's reserved time,** on any date, special days included. A prayer has
  the minutes that were chosen, unless they run into a neighboring prayer's. Those are Jumu’ah's on
  a Friday, and Tarawih's on the eve of a fast.
- **An activity that takes place keeps its tie and its length,** or shortens no further than it may.
  A tie to a prayer only keeps it between that prayer and the next or the last. How near it goes is
  only tested.
- **An activity that's due takes place once, or is listed as a clash,** and one that isn't due stays
  away. It's never left out while the day has free time, where it may be, that's long enough for it.
  It's listed as having no room only for dates on which it's left out.
- **Every move that's found is listed,** on just its own dates, and never as "no room" too. One kind
  is always found: an activity goes past one on the clock that's set wholly beyond its prayer and
  pause, as when a study that's tied to Isya runs after "Ready for bed". Finding the other moves, and
  finding no false ones, are only tested.
- **Each day adds up to exactly twenty-four hours** of prayers, activities, free time and sleep, with
  no gap and no overlap. Telling sleep from free time on the dial, and the totals by kind, are only
  tested.
- **Every date that falls short of the chosen sleep is listed,** and no other. A date's sleep is the
  night that begins on it, plus the rest from that date's Subuh to the next, if rest counts. So rest
  before Subuh is counted once, in the night that it's in. The table's last night is counted, as is
  said below. A night that begins on a holiday, or before the table, isn't, and nor is the rest in it.
  The night before a holiday ends where Subuh's reserved time begins, which is only tested for a
  holiday that begins just after the table.
- **A holiday is on no sheet, and every other date is served by exactly one.** A sheet serves only
  regular dates, or only one entry's, and begins and ends on dates that it serves. It names as
  exceptions the entries of all the other dates that it spans, and none that has a date that it serves.
- **Every bell is within the chosen leeway of its ideal time, and no fewer sheets would do,** given
  each day's activities, their order and their ideal times. Each sheet runs as long as it can, and
  they're numbered by first date. Rounding the bells, and the counts that are shown beside each
  leeway, are only tested.
- **A sheet is true of every date that it serves.** That date's column has all of its activities, by
  their names and at their times, and no others. Each adhan, and lights out, is within the range on
  its line, and whatever has no room is named. It's only tested that the lines are in order and
  don't repeat, that a range is no wider than it need be, and that nothing else is said to have no
  room. The prayers' names, the columns' titles, a special sheet's name, a regular sheet's ● marks,
  and writing times and dates as text are only tested too.
- **What a special entry leaves alone keeps its usual bell where it can.** That's its bell in the same
  column of the last regular sheet that begins earlier. It's given up only if keeping it would break
  a rule above, such as a reserved time or any bell's leeway, or cost a usual bell earlier in the day.
  That can happen even if the entry changes nothing. How the other activities are timed is only
  tested, as is that a column with no usual one stays as it was.
- **Keeping the usual bells changes no regular sheet's bells, and no sheet's number or dates.** That's
  proved of the step that keeps them, `keep_usual_bells` in usual.stet.
- **On a special sheet, an activity has a ● just when the usual column doesn't have it** with the
  same start and end. With no usual column there's no mark. A sheet with no ● can still differ from
  the usual one, since lights out and the adhans are never marked, and what's dropped has no line.
  The footer is only tested.
- **No two entries share a date,** and they're in date order. An entry is refused just when its name
  is blank, its dates are backwards or it shares one, and then the calendar is unchanged. A new
  activity never takes over the drop of one that was removed. That a drop outlasts an edit, a
  variation or a backup is only tested.
- **A move in a list never loses or repeats an activity, and never reorders another kind of day without
  a message.** That's proved of `move_row` and `notice_of_move` in reordering.stet. Which order is
  chosen, which kinds the message names, and showing it are only tested.
- **A backup or the example replaces the school only after a yes to a question.** That's proved of the
  step that they share, `replace_school` in backup.stet. What the question says is only tested.

The proofs say nothing of a calculation that panics. They rely on the limits in the types, such as
that a day's five times are in order or that entries don't overlap, and those are checked whenever a
saved school or a backup is read. What's drawn and put on paper, the editing, saving, undo and backups
are only tested, mostly against a ten-day school that was worked out by hand.

    stet prove --thorough && stet test --thorough --scripts
    slow/plant_mistakes.py    # plants mistakes in a copy, and sees that each is caught

## Reordering a list

The four kinds of day take their order from one routine. An activity that's dragged in one kind's list
**passes** the rows that it goes by, on each kind of day when both take place.

- Every kind of day on which it passed nothing keeps its order, if one order for the whole routine
  allows that.
- Whenever a move reorders another kind than the one listed, the page names each, as in "The order
  changed on Fridays too." One Undo takes back the whole move.

The ticket left these open:

- If those kinds can't all keep their order, each does if it can along with those before it: ordinary
  days, Fridays, Ramadan days, and then Ramadan Fridays.
- On a kind where it did pass something, the activity goes no further than it has to, and the others
  keep their order if they can. Dragging it back needn't restore that kind's order, but Undo does.
- An entry's own list shows every kind of day at once, so a move there has no message.

## The calendar

An entry has a name, a first date and a last date, and is a holiday or special days. No two share a
date. Entries keep their dates whatever table is pasted, and one that's wholly or partly outside the
table is kept, and marked so. An entry never changes the activities or ideal times of another date.

- **On a holiday** the day has its prayers and nothing else, and is on no sheet. A night that begins
  on one isn't counted, listed or charted. The night before one ends where Subuh's reserved time begins.
- **Special days** start from the routine and the reserved times that each date would have had. The
  entry can drop any of the routine's activities, and add its own, which are fitted as if they stood
  at the top of the list. What's dropped stays dropped when it's edited, reordered or varied.
- **Each special entry has its own sheets,** with its name. The regular sheets skip every entry's
  dates, begin and end on dates that they serve, and name the entries in between as exceptions.
  Their ● marks compare with earlier regular sheets. All are numbered by first date.
- **A sheet's exceptions run on in one paragraph,** with one "Except" and semicolons between them. So
  the example's sheets fit on A4 with Libur Ahad each Sunday. One that's too long even so runs over.
- The date after the table follows the calendar too, for the table's last night.

The ticket left these open:

- An entry can be changed from one kind to the other. As a holiday it keeps what it dropped and
  added, unused, in case it's changed back.
- Two variations of an activity are dropped or put back one at a time.
- A run of clashes goes on over a holiday or a drop, as over any date when its activity isn't due.
- An entry can move the printed bells of other dates, within the leeway, since its own dates no
  longer have a say in them. The page doesn't say when that happens, so after changing the calendar,
  check any regular sheet that's already on the wall.
- The buttons for a kind of day go to the nearest such date that isn't a holiday, if there is one.

## The usual bells on special days

A special sheet's **usual sheet** is the last regular sheet that begins before it. Their Friday
columns are compared with each other, and so are their other columns.

- An entry **leaves an activity alone** in a column if, on each of that column's dates, it takes place
  with the ideal times that it would have without the entry. If it's in the usual column too, it
  starts and ends just as it does there. The other activities are timed around those.
- **A ● marks each bell that the usual column doesn't have,** for that activity, with the same start
  and end. If a sheet has a mark, its footer gives the usual sheet's number.
- With no usual sheet, or no such column on it, a column is timed by its own dates, and has no marks.
- None of this changes a regular sheet's bells or marks, or any sheet's number or dates.

The ticket left these open:

- **A usual bell gives way to the prayers, the ties and the leeway.** The usual sheet wasn't made for
  the special dates, so on one of them its bell may run into a prayer, be beyond the leeway, or leave
  another activity no time that it may have. Its activity is then timed like the others, and has a ●.
  An activity that may shorten does so, within the leeway, to let a usual bell stay. So even an entry
  that changes nothing can have a ●, for a usual bell that's a minute beyond the leeway.
- **A special sheet doesn't point out a changed lights out, or what's dropped.** If it only drops the
  evening's activities, it has no ● and no note. Compare it with the usual sheet.
- If either of two usual bells could be kept, but not both, the earlier in the day is.
- As on the regular sheets, a variation is an activity of its own. So is one that the entry adds,
  which has a ● even with the name and times of one that it drops.

## Where the brief was silent

- A night runs from a date's last activity or prayer to the next date's first, so there's no activity
  for sleep. The table's last night ends when the next date's routine would begin, going by the last
  date's prayer times. If the last date's would begin then too, it ends at that date's printed bell,
  even if the next is a special day. It takes its rest before Subuh from that next date's ideal times,
  leaving out any minutes that come before the bell, which it has already.
- **Students don't go back to bed.** A 15-minute watch at 01:00 ends the night, and the hours until
  Subuh are free time. To have them count, leave the watch out of the routine, or fill them with an
  activity of the kind Rest and let rest count as sleep. It goes to the night that began the date before.
- **Leeway can cost sleep,** since sheets are chosen without regard to it. The example for 2027 has
  101 short nights with no leeway, and 123 with 15 minutes. All are listed. For more sleep, choose
  less leeway, and so more sheets.
- **Where an activity may be.** It's never split, and doesn't cross a prayer or midnight. One that's
  tied to the clock stays within its own times, and if a prayer falls in them, on the longer side
  (the earlier, if they're equal). One that's tied to a prayer may be anywhere between that prayer
  and its neighbor, apart from its pause, and goes as near to its own prayer as it can.
- **Who comes first.** Activities are fitted in one at a time: those tied to the clock, and then the
  rest, each from the top of the list. Those that may shorten do so to let another in, and get
  their minutes back in the same order.
- **The order of the day.** An activity after a prayer goes by its earliest start, one before a
  prayer by its latest end, and one on the clock by the middle of what the prayers leave it, rounded
  down. Those that are level go in list order. An activity shortens, if it may, to keep that place.
  If it still can't fit there, it's tried at each later place, and then at each earlier one. So if
  Isya's time ends at 19:10 and there's a 10-minute snack at 19:30, 75 minutes of study after Isya
  starts at 19:40. If the study may shorten to 20 minutes, it runs from 19:10 to 19:30 instead.
- **"Moved"** means that an activity that's tied to a prayer runs out of that order with any activity
  that was fitted in before it, as the study at 19:40 does. One that's tied to the clock, only
  shortened or left out isn't moved. It's listed under Clashes and marked in the day's list, and its
  date counts as a clash on the band and in the tab's number. The printed sheets don't mark it.
  One that's level with an activity on the clock is first tried after it, so if it's the higher in
  the list, it can be moved without being short of room.
- **"No room"** means that it fits at no place among those that were fitted before it, even with
  everything at its shortest. Those are never reordered or dropped for it. It's left out, and listed.
  So with an hour free on each side of a lesson, activities of 20, 20, 40 and 40 minutes lose the
  last one, though 20, 40, 20 and 40 all fit. Drag the list into another order to try it.
- **A sheet ends whenever the activities differ at all,** and that isn't pointed out. One that only
  just fits comes and goes, so a Tahfiz of 44 minutes that may not shorten takes the example from 12
  sheets to 50. Let it shorten, or make it shorter. A Ramadan variation starts a new sheet even if
  it's unchanged, so remove it and put the original back on those days.
- **Each regular sheet is timed afresh.** There are as few as will do, but a new one may move bells
  that could have stayed. The example's sheet for 7 February is needed only for Tarawih, yet it moves
  four earlier bells by 1 to 5 minutes.
- Ramadan is estimated by the arithmetical Hijri calendar. Tarawih is on the night before each fast,
  so the eve of Ramadan and its last day often have a sheet each.
- A table has up to two years of dates, day first and with none missing, and adhans from 01:00 to
  21:00. A time that jumps is pointed out, and kept. The apostrophes of 'Ashar and Isya' are passed
  over, and so are ‘, ’ and `` ` ``. These lines are refused as doubtful:
  - Headings over a row, if they name two or more columns but miss a prayer or name one twice.
  - A line with no readable time that looks like a row: it has a row's worth of numbers, or the date
    just before or after the table. Any other line without a time is taken for a title or a note.
  - A row with a missing or extra time, or with its date or its prayers out of order. No list has
    every spelling of a heading, so if a row has more times than the headings that were understood,
    the message gives their line, names them, and says to rename or delete the other columns.
  - A first row whose date is in doubt, since the rest follow on from it. It has two dates, or it
    gives only its day and has another number, or another month or a Hijri one is named on or above
    it.
  - With no headings, a row that isn't in the Ministry's order: perhaps Imsak, then Subuh, perhaps
    sunrise and Dhuha, and the other prayers.
  - A row whose prayers aren't spaced as in Indonesia, with Subuh seven or eight hours before Dzuhur
    and Maghrib about six after it. A row of just five times under their headings is exempt. A year
    of calculated times for each of five places, from Sabang to Rote, is tested to be accepted.
- **A row that gives only its day takes its month from the last title above it,** which is a month's
  name and year with no day just before them, such as "Januari 2027". It never takes it from a whole
  date, such as "Dicetak 25 Oktober 2027" or "Periode 1 - 30 November 2027", and a row that's left
  with no date is refused. Any number from 1 to 31 is taken for a day, whatever punctuation is around
  it. Nopember and Pebruari, and their short forms, are months wherever the others are.
- **No rule can read every title.** "Jadwal Sholat 11/2027" gives no month. So if "Dicetak Oktober
  2027" or "25 bulan Oktober 2027" is under it, the rows are taken for October's. Below the first row,
  a line that gives no month is passed over, so "Periode 16 - 30 November 2027" after 15 October's
  row leaves the next rows in October. Check the dates that are read back.
- **A table needn't have headings or full dates,** so two wrong ones can't be told from right ones.
  With no headings, Imsak in place of Subuh makes Subuh ten minutes early. Under one month's title, a
  column that counts the rows from 1 is taken for that month's days. Paste headings and full dates,
  or check the dates and the first row that are read back before "Use this table".
- **A CSV file has to be UTF-8.** One in UTF-16, or in Windows-1252 with a character such as °, is
  refused as not a text file. Copy its cells and paste them instead.
- **A name may be in any script.** One that runs from right to left doesn't disturb the words and
  numbers beside it, on paper or on the screen. So a view draws each name with `Name`, and a rule that
  joins one into plain text calls `isolated`.
- The example table is a rough calculation for Jombang, and isn't for praying by.

## Stet's parts

The page uses the starter's look, data_table, sortable, undo, uploads, icons, tabs, toasts and dialog.
It leaves out tooltips, since the dial's face names what's pointed at, and range_slider, since an
activity's two lengths are easier to type. The day's list is a plain list in two columns, and the
reserved minutes and an entry's drops are forms, so none of them is a data_table.
