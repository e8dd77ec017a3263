# Reviews

## 9 January 2027, of d2da315

I tried the built page in Chromium. "The example" is the one for 2027, with 15 minutes of leeway.

- 150 generated schools with calendars, whose sheets I read back and checked with a separate script:
  one sheet for each date, the ties, lengths and reserved times, what has no room, the special
  sheets' marks and footers, and the number of short nights. None was wrong.
- A special entry that changes nothing, on each date of the example (by a test, outside the browser).
- Pastes with odd titles, a month twice, the month first, and a last line cut short.
- Typing dates and times key by key, leaving a field half edited, varying a dropped activity, Undo
  and Redo, two tabs, full storage, and backups that were sound, cut short or against the rules.
- Printing to A4. A sheet of 32 lines runs on to a second page, and loses nothing.
- Two years with 104 entries. The slowest step, showing all 600 sheets, took about 3 seconds.

### Bugs

**1. A month's prayer times are accepted for another month.** Paste this:

    Jadwal Sholat Nopember 2027
    Dicetak 25 Oktober 2027
    Tanggal Subuh Dzuhur Ashar Maghrib Isya
    1 03:44 11:18 14:34 17:30 18:41

It's November's table, printed in October. "Nopember" is a common Indonesian spelling.

- *Right:* it's read as 1 November, or refused. README.md says that a first row with only its day is
  refused if another month is named above it, and with "November" on line 1 it is.
- *Seen:* "1 day, 1 October 2027", with no warning. With all 30 rows it's 1 to 30 October, and "Use
  this table" saves it. On 1 October, Subuh is then 03:44 and not 03:59. Only the dates that are read
  back show it.
- The same happens if line 1 is `Jadwal Sholat 11/2027` or `Periode 01/11/2027 s.d. 30/11/2027`. And
  `Jadwal Sholat Pebruari 2027` over `Dicetak 25 Januari 2027` gives 1 to 28 January.

**2. Going back to bed on a special day takes the wrong night off the short list.** In the example,
add a special day on 17 November, with Watch, 15 minutes on the clock from 01:00. Then do as
README.md advises under "Students don't go back to bed": add an activity of the kind Rest, 105
minutes on the clock from 01:15. Rest counts as sleep already.

- *Right:* those minutes are slept in the night of 16 November, which goes from 4 h 30 min to
  6 h 15 min. The night of 17 November is still 21:15–03:10, with a 45-minute nap. It stays listed
  at 6 h 40 min, since SPEC.md has every short date listed.
- *Seen:* 16 November stays at 4 h 30 min. 17 November says "Sleep that night: 8 h 25 min, with
  rest" and leaves the list, which goes from 123 dates to 122. That fits the claim, which adds a
  date's rest to the night that begins on it, but neither night's figure is what's slept.

### For the owner to decide

1. **Should a special sheet point out a changed lights out, or what's dropped?** In the example, have
   17 August drop Evening study and Ready for bed. Lights out goes from 21:15 to 19:35, and the sheet
   has no ● and no note, so it looks like a usual day. Drop Lunch instead, and only the nap has a ●.
   The kitchen still has to compare two sheets.
2. **Should the leeway stop a usual bell from being kept?** The ticket says that what's left alone
   keeps its bell, and README.md makes exceptions. In the example, a special 12 September that changes
   nothing has Kitab kuning at 15:05–16:05 ●. Sheet 8's 15:21–16:20 touches no prayer, but is one
   minute beyond the leeway. Counting all causes, Ramadan's ends among them, a one-day entry that
   changes nothing gets a ● on 27 of the 365 dates, and on 68 with 5 minutes of leeway.
3. **Should the page say when an entry changes a regular sheet?** README.md allows it, but a sheet
   that's already on the wall is then out of date. A special Friday 17 September that changes nothing
   moves five of sheet 9's bells for the other Fridays, such as Tahfiz from 17:55 to 17:50. On 23 of
   the 365 dates, such an entry moves another date's bells.

I left out the limits under "Where the brief was silent" that the owner has already chosen to keep.
