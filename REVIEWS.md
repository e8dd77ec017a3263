# Reviews

## 9 January 2027, of d2da315

I tried the built page in Chromium. "The example" is the one for 2027, with 15 minutes of leeway.

- 150 generated schools with calendars, whose sheets I read back and checked with a separate script:
  one sheet for each date, the ties, lengths and reserved times, what has no room, the special
  sheets' marks and footers, and the number of short nights. None was wrong.
- A special entry that changes nothing, on each date of the example (by a test, outside the browser).
- Pastes with odd titles, a month twice, the month first, and a last line cut short.
- Typing dates and times key by key, leaving a field half edited, varying a dropped activity, Undo
  and Redo, two tabs, full storage, and backups that were sound, cut short or against the rules.
- Printing to A4. A sheet of 32 lines runs on to a second page, and loses nothing.
- Two years with 104 entries. The slowest step, showing all 600 sheets, took about 3 seconds.

### Bugs

**1. A month's prayer times are accepted for another month.** Paste this:

    Jadwal Sholat Nopember 2027
    Dicetak 25 Oktober 2027
    Tanggal Subuh Dzuhur Ashar Maghrib Isya
    1 03:44 11:18 14:34 17:30 18:41

It's November's table, printed in October. "Nopember" is a common Indonesian spelling.

- *Right:* it's read as 1 November, or refused. README.md says that a first row with only its day is
  refused if another month is named above it, and with "November" on line 1 it is.
- *Seen:* "1 day, 1 October 2027", with no warning. With all 30 rows it's 1 to 30 October, and "Use
  this table" saves it. On 1 October, Subuh is then 03:44 and not 03:59. Only the dates that are read
  back show it.
- The same happens if line 1 is `Jadwal Sholat 11/2027` or `Periode 01/11/2027 s.d. 30/11/2027`. And
  `Jadwal Sholat Pebruari 2027` over `Dicetak 25 Januari 2027` gives 1 to 28 January.

**2. Going back to bed on a special day takes the wrong night off the short list.** In the example,
add a special day on 17 November, with Watch, 15 minutes on the clock from 01:00. Then do as
README.md advises under "Students don't go back to bed": add an activity of the kind Rest, 105
minutes on the clock from 01:15. Rest counts as sleep already.

- *Right:* those minutes are slept in the night of 16 November, which goes from 4 h 30 min to
  6 h 15 min. The night of 17 November is still 21:15–03:10, with a 45-minute nap. It stays listed
  at 6 h 40 min, since SPEC.md has every short date listed.
- *Seen:* 16 November stays at 4 h 30 min. 17 November says "Sleep that night: 8 h 25 min, with
  rest" and leaves the list, which goes from 123 dates to 122. That fits the claim, which adds a
  date's rest to the night that begins on it, but neither night's figure is what's slept.

### For the owner to decide

1. **Should a special sheet point out a changed lights out, or what's dropped?** In the example, have
   17 August drop Evening study and Ready for bed. Lights out goes from 21:15 to 19:35, and the sheet
   has no ● and no note, so it looks like a usual day. Drop Lunch instead, and only the nap has a ●.
   The kitchen still has to compare two sheets.
2. **Should the leeway stop a usual bell from being kept?** The ticket says that what's left alone
   keeps its bell, and README.md makes exceptions. In the example, a special 12 September that changes
   nothing has Kitab kuning at 15:05–16:05 ●. Sheet 8's 15:21–16:20 touches no prayer, but is one
   minute beyond the leeway. Counting all causes, Ramadan's ends among them, a one-day entry that
   changes nothing gets a ● on 27 of the 365 dates, and on 68 with 5 minutes of leeway.
3. **Should the page say when an entry changes a regular sheet?** README.md allows it, but a sheet
   that's already on the wall is then out of date. A special Friday 17 September that changes nothing
   moves five of sheet 9's bells for the other Fridays, such as Tahfiz from 17:55 to 17:50. On 23 of
   the 365 dates, such an entry moves another date's bells.

I left out the limits under "Where the brief was silent" that the owner has already chosen to keep.

## 9 January 2027, second review, of 8a15307

I tried the built page in Chromium, where the first review hadn't looked. The code is the same, so
that review's bugs and questions still stand.

- 160 generated schools of 20 days, with calendars, other reserved times and a corrected Ramadan,
  against a separate model of README.md's rules: the ideal times, the order of the day, who gives way,
  "Moved", the dial, the band, the totals, each night's sleep but the last, and the regular sheets' ●
  marks. None was wrong.
- Reordering the lists by mouse and by keyboard, and dragging along the band and off its end.
- CSV files: two months in either order, byte order marks, other encodings and line ends, AM and PM,
  decimal times, Arabic headings, and files that aren't tables. None was misread.
- Numbers out of range, entries in the years 27 and 9999, a calendar of two pages, and scrolling
  through all the short dates.
- Storage that's blocked or cut short, a school and a backup from before the calendar, and coming
  back by the Back button after another tab's change. Nothing was lost without a warning.
- Arabic and emoji names, and a phone's screen in dark mode.
- Two years with 150 activities. An edit took about a second, and opening the bell sheets about 3.

### Bugs

**1. Reordering Friday's list changes the other days' bells, and dragging back doesn't restore them.**
In the example, choose Friday, open Qailulah nap and press "Vary on Fridays". Then, still in Friday's
list, drag Lunch down one place, below Friday's own nap.

- *Right:* only Fridays change. README.md says that varying gives one kind of day its own copy, and
  Lunch passed nothing but that copy. Dragging the nap up above Lunch gives the very same Friday list,
  and does change only the 49 Fridays.
- *Seen:* all 286 ordinary days change too, with no word of it. On Saturday 9 January, Lunch goes from
  12:15–12:45 to 13:00–13:30, after the nap. Drag Lunch back up, and Fridays are as they were, but
  the 286 days keep the late lunch.
- It needs no variation. In the fresh example's Ramadan list, drag Evening study above Iftar dinner.
  No date in Ramadan changes, and all 335 others do. On 9 January, Dinner goes from 19:35–20:00 to
  20:40–21:00.

**2. An entry's name in Arabic script breaks up its dates on the printed sheet.** In the example, add
a holiday from 16 to 19 May with this name (Idul Adha), and look at sheet 8:

    عيد الأضحى

- *Right:* from left to right, "Except NAME, 16 May – 19 May 2027", as with any other name.
- *Seen:* "Except 16 ,NAME May – 19 May 2027", on the screen and in the print layout. The first day
  is cut off from its month, so what follows the name is "May – 19 May 2027". A one-day entry gives
  "Except 15 ,NAME August 2027". It shows only in a picture, since the page's text is in order.

### For the owner to decide

1. **Should a regular sheet keep the bells that needn't change?** The fewest sheets are proved, but
   each is timed afresh. The example's sheet for 7 February is needed only for Tarawih, yet it also
   moves four earlier bells: Wake from 03:40 to 03:45, Lunch from 12:15 to 12:14, the nap from 12:45
   to 12:44, and Kitab kuning from 15:30 to 15:25. All four would have fitted as they were. SPEC.md
   asks for schedules that change as seldom as they can, and special sheets now do keep theirs.
2. **Should a CSV file that isn't UTF-8 be read?** A Windows-1252 one, as Excel saves, is refused with
   "That isn't a text file" for one ° in its title. So is UTF-16. The message does say to paste instead.
