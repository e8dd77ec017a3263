#!/usr/bin/env python3
"""Plants one mistake at a time in a copy of the project, and sees that a check catches it.

Run it from the project's top. Any arguments choose the mistakes whose names contain them.
"""
import shutil
import subprocess
import sys
import tempfile
from pathlib import Path


def tests(name):
    return ["test", "--thorough", f"site/src/{name}.tests"]


def proof(function):
    return ["prove", function]


# Each has a name, a file under site/src, the right text, the wrong text, and what should catch it.
MISTAKES = [
    # Six mistakes once got past the tests. These are what the tests that were added then guard.
    ("a fixed lesson is ordered by its start", "rules/layout",
     "(slot.start.low + slot.end.high) / 2", "slot.start.low", tests("rules/layout")),
    ("months are marked a day late", "views/band_shapes",
     ".day == 1", ".day == 2", tests("views/band")),
    ("Ramadan is marked by its eves", "views/band",
     "day.occasion.fast is not none", "day.occasion.is_eve_of_fast", tests("views/band")),
    ("the cursor is half a day early", "views/band",
     "2 * viewing.row + 1", "2 * viewing.row", tests("views/band")),
    ("an interrupted drag never ends", "views/band",
     "    on.pointercancel={viewing.end_scrubbing()}\n", "", tests("views/band")),
    ("choosing a kind does nothing", "views/activity_fields",
     "it.kind = value", "it.kind = activity.kind", tests("views/routine_list")),
    ("the routine's list follows a drag", "viewing",
     "(:scrubbing, @listing)", "(:scrubbing, none)", tests("views/band")),
    # The plan.
    ("every day has the ordinary routine", "rules/year/needs",
     "layout = lay_out(activities, occasion.kind()",
     "layout = lay_out(activities, :ordinary", proof("need_on")),
    ("the last activity is never fitted", "rules/layout",
     "{ ranked.push(position) }", "{ if position + 1 < activities.size { ranked.push(position) } }",
     proof("by_priority")),
    ("earlier places aren't tried", "rules/chain",
     "reverse 0..usual", "reverse usual..usual", proof("add")),
    ("a row has the next date's occasion", "rules/school",
     "@table.date(row)", "@table.date(row + 1)", proof("occasions")),
    ("a Ramadan that begins just after the table is missed", "rules/ramadan",
     "if eve > last", "if eve >= last", proof("ramadans_near")),
    ("the chosen leeway is ignored", "rules/year/needs",
     "is_friday, school.leeway)", "is_friday, 0)", proof("need_on")),
    ("the count of sheets ignores its leeway", "rules/year",
     "is_friday, leeway)", "is_friday, min(leeway, 15))", tests("rules/year")),
    ("the clock doesn't come first", "rules/layout",
     "tie is not :clock(_)", "tie is :clock(_)", tests("rules/layout")),
    ("a clash's last date isn't kept", "rules/clashes",
     "      clash.last = row\n", "", proof("clashes_of")),
    ("a move past the clock goes unseen if that's lower in the list", "rules/clashes",
     " or activities[theirs.activity].tie is :clock(_)", "", proof("is_out_of_turn")),
    ("both of two that change places are moved", "rules/clashes",
     "theirs.activity < ours.activity or", "theirs.activity != ours.activity or", tests("rules/clashes")),
    ("a move isn't a crowded date", "rules/clashes",
     "if is_left_out(position, today) or is_moved(position, today) {",
     "if is_left_out(position, today) {", proof("is_crowded")),
    ("a moved activity's name is cut off", "views/agenda",
     "class.moved={@is_marked}", 'class.moved={@is_marked} style.white-space="nowrap"', tests("views/day_card")),
    ("everything is said to fit though something is moved", "views/clash_card",
     "if saved.crowded.is_empty()", "if saved.left_out.is_empty()", tests("views/clash_card")),
    ("meals count as sleep", "rules/nights",
     "activities[session.activity].kind == :rest", "activities[session.activity].kind != :study",
     proof("count_rest")),
    ("Ramadan is estimated a day late", "rules/ramadan",
     "-491_912", "-491_911", tests("rules/ramadan")),
    ("the last night ends by its own date's routine", "rules/nights",
     "next = ideal_day(occasion,", "next = ideal_day(last.occasion,", tests("rules/nights")),
    ("the last night forgets its sheet's bell", "rules/nights",
     "if has_same_bell { last.day.wake_up() }", "if has_same_bell { next.wake_up() }", tests("views/sleep_card")),
    ("the last night is cut by the leeway", "rules/nights",
     "else { next.wake_up() }", "else { max(next.wake_up() - school.leeway, 0) }", proof("night_of")),
    ("rest before Subuh is counted in both nights", "rules/nights",
     "today.activities, subuh, day_minutes", "today.activities, min(subuh, 0), day_minutes",
     proof("night_of")),
    ("the last night has some minutes as both sleep and rest", "rules/nights",
     "count_rest(day, activities, wake_up,", "count_rest(day, activities, 0,", tests("rules/nights")),
    # The sheets.
    ("Friday's column has a weekday's bells", "rules/notice",
     "sheet and it.occasion.is_friday == is_friday)", "sheet and (is_friday or not it.occasion.is_friday))",
     proof("column_for")),
    ("lights out goes by a sheet's first day", "rules/notice",
     "spread(days.map(it => Int(it.day.lights_out())))", "spread([Int(first.day.lights_out())])",
     proof("lines_for")),
    ("a sheet's dates start a day late", "rules/notice",
     "date_range(days[0].occasion.date", "date_range(days[min(1, days.size - 1)].occasion.date",
     proof("notice_for")),
    ("the paper has the first sheet's bells", "views/paper",
     "notice_for(sheet,", "notice_for(0,", tests("views/bell_sheets")),
    ("a name can end its own isolation", "views/name",
     "{contained(text)}", "{if text.is_empty() { contained(text) } else { text }}", tests("views/bell_sheets")),
    ("a special sheet's name isn't isolated", "rules/notice",
     "isolated(year.calendar.entries[entry].name)", 'isolated("") + year.calendar.entries[entry].name', tests("app")),
    # The calendar.
    ("an entry may begin on another's last date", "rules/calendar",
     "and details.first.day_number() <= @last.day_number()", "and details.first.day_number() < @last.day_number()",
     proof("put")),
    ("an entry's last date isn't in it", "rules/calendar",
     "<= day <= @last.day_number()", "<= day < @last.day_number()", tests("rules/calendar_model")),
    ("editing an entry forgets what it drops", "rules/calendar",
     "dropped: @find(id)?.dropped else []", "dropped: []", tests("views/special_days")),
    ("a dropped activity still runs on Fridays", "rules/school",
     "days: [] }", "days: [:friday] }", proof("activities_for")),
    ("a sheet ends on a date that it skips", "rules/sheets",
     "end: last + 1", "end: max(last + 1, fridays.end)", proof("longest_sheet")),
    ("a skipped date widens an adhan's range", "rules/notice",
     ".filter(it => it.sheet == sheet and it.occasion", ".filter(it => it.occasion", tests("views/bell_sheets")),
    ("a sheet doesn't name a holiday that it spans", "rules/notice",
     "it => first.day_number() <", "it => it.kind == :special and first.day_number() <", proof("exceptions_to")),
    ("a special sheet's marks look back past its usual sheet", "rules/notice",
     "if year.sheets[sheet].standing == :regular {", "if year.sheets[sheet].standing is not :holiday(_) {",
     tests("rules/usual")),
    ("a regular sheet's marks compare with a special one", "rules/notice",
     "it => it.occasion.standing == :regular and ", "it => ", tests("views/bell_sheets")),
    ("a special day's night isn't counted", "rules/nights",
     "if today.occasion.standing is :holiday(_)", "if today.occasion.standing != :regular", proof("night_of")),
    ("a variation isn't dropped", "rules/editing",
     "entry.dropped + [copy_id]", "entry.dropped", tests("rules/editing")),
    ("a dropped id is used again", "rules/editing",
     "entry.dropped.max() else 0", "0", proof("site/src/rules/editing.stet")),
    ("a backup's drops keep their old ids", "rules/editing",
     "renumbered.activities[position].id", "school.activities[position].id", tests("rules/editing")),
    # The usual bells.
    ("the first regular sheet is taken for the usual one", "rules/usual",
     "sheets[..sheet].find_last_where(", "sheets[..sheet].find_where(", proof("usual_sheet")),
    ("a Friday keeps a weekday's bells", "rules/usual",
     "usual.bells(@column.is_friday))\n  })", "usual.weekday)\n  })", proof("bells_following")),
    ("only a column's first date says what's left alone", "rules/usual",
     "!= ideal.span { return false }", "!= ideal.span { return false } else { break }", tests("rules/usual")),
    ("without its entry, a date has the ordinary routine", "rules/year/needs",
     "lay_out(school.activities, need.occasion.kind(),", "lay_out(school.activities, :ordinary,",
     tests("rules/calendar_model")),
    ("the later of two usual bells is kept", "rules/chain",
     "for at, time in wanted {", "for at, time in reverse wanted {", tests("rules/usual")),
    ("a bell that only ends at another time has no mark", "rules/notice",
     "it.span == block.span", "it.span.start == block.span.start", proof("lines_for")),
    ("the footer names the sheet just before", "views/paper",
     "sheet {usual + 1}.", "sheet {max(usual + 1, sheet)}.", tests("views/bell_sheets")),
    # The paste.
    ("doubtful headings are let through", "rules/pasting/headings",
     "if @flaw is some(flaw) {", "if @flaw is some(flaw) and row.times.size == 99 {", tests("rules/pasting/headings")),
    ("the advice gives the row's line for the headings'", "rules/pasting/headings",
     "on line {@line}", "on line {row.number}", tests("rules/pasting/headings")),
    ("a date with no times is dropped from the top", "rules/pasting/dating",
     "row == -1 or ", "", tests("rules/pasting")),
    ("a stray number is stepped over", "rules/pasting/row_times",
     "has_stray_number = true", "has_stray_number = false", tests("rules/pasting")),
    ("a spelling names the wrong prayer", "rules/pasting/headings",
     '"maghrib" or "magrib" ', '"maghrib" or "magrib" or "isyak" ', tests("rules/pasting/headings")),
    ("the same month of another year casts no doubt", "rules/pasting/dating",
     " or (year else date.year) != date.year", " or year == 0", tests("rules/pasting/dating")),
    ("the last day of a range, as in 1-30, isn't seen", "rules/pasting/dating",
     'plain_words(words.join(" ")).last()', "words.last()", tests("rules/pasting/dating")),
    ("sunset may be taken for Maghrib", "rules/pasting/row_times",
     "prayers.isya - prayers.maghrib >= 45", "prayers.isya - prayers.maghrib >= 0", tests("rules/pasting/row_times")),
    ("Isya may be taken for Maghrib", "rules/pasting/row_times",
     "prayers.dzuhur <= 410", "prayers.dzuhur <= 900", tests("rules/pasting/row_times")),
    ("Isya may be taken for Maghrib, if the evening is short", "rules/pasting/row_times",
     "prayers.dzuhur <= 410", "prayers.dzuhur <= 425", tests("rules/pasting/row_times")),
    ("Rote's long mornings are refused", "rules/pasting/row_times",
     "prayers.subuh <= 500", "prayers.subuh <= 470", tests("rules/pasting/row_times")),
    ("Rote's short mornings are refused", "rules/pasting/row_times",
     "400 <= prayers.dzuhur", "425 <= prayers.dzuhur", tests("rules/pasting/row_times")),
    # Editing and saving.
    ("a pause after a prayer is saved as one before it", "views/activity_fields",
     "set(:after(prayer, value))", "set(:before(prayer, value))", tests("views/routine_list")),
    ("a move leaves behind what has to follow on another kind of day", "rules/reordering",
     "passed.has(other.id) or follows", "passed.has(other.id) or (follows and held.size > 4)",
     tests("rules/reordering")),
    ("a move's notice leaves out ordinary days", "rules/reordering",
     "it => it != listed", "it => it != listed and it != :ordinary", proof("notice_of_move")),
    ("Jumu'ah's minutes are saved as Isya's", "views/reserves",
     "it.reserves[Int(service)].after", "it.reserves[min(Int(service), 4)].after", tests("views/reserves")),
    ("a backup keeps ids that repeat", "views/backup",
     "renumber_school(school)", "School { ..renumber_school(school), activities: school.activities }", tests("views/backup")),
    ("a backup is opened whatever the answer", "views/backup",
     """"the backup's") {""", """"the backup's") or school.leeway == 7 {""", proof("site/src/app.stet")),
    ("Shift and Ctrl+Z undoes", "app",
     "if event.shift { saved.step_forward() }", "if event.shift { saved.step_back() }", tests("views/routine_list")),
]


def passes(folder, command):
    return subprocess.run(["stet", *command], cwd=folder, capture_output=True).returncode == 0


def try_mistake(folder, module, right, wrong, command):
    path = folder / "site/src" / f"{module}.stet"
    text = path.read_text()
    if text.count(right) != 1:
        return "OUT OF DATE"
    if not passes(folder, command):
        return "FAILS ALREADY"
    path.write_text(text.replace(right, wrong))
    try:
        if not passes(folder, ["check"]):
            return "DOESN'T COMPILE"
        return "MISSED" if passes(folder, command) else "caught"
    finally:
        path.write_text(text)


def main():
    verdicts = []
    with tempfile.TemporaryDirectory() as temporary:
        folder = Path(temporary)
        for name in subprocess.check_output(["git", "ls-files"], text=True).splitlines():
            (folder / name).parent.mkdir(parents=True, exist_ok=True)
            shutil.copy(name, folder / name)
        for name, *mistake in MISTAKES:
            if len(sys.argv) == 1 or any(word in name for word in sys.argv[1:]):
                verdicts.append(try_mistake(folder, *mistake))
                print(f"{verdicts[-1]}: {name}", flush=True)
    return 0 if verdicts and set(verdicts) == {"caught"} else 1


if __name__ == "__main__":
    sys.exit(main())
