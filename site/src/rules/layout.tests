import ../helpers { activity, sample_day }
import ./crowds { Crowd, crowding }

fn laid_out(activities: [Activity]) -> List<Text> {
  layout = lay_out(activities, :ordinary, sample_day)
  layout.ideal.map(session => "{session.span.label()} {activities[session.activity].name}")
}

test "each tie puts its activity where it says, and those with the same tie run in list order" {
  expect laid_out([
    activity("lesson", :clock(420), 90),
    activity("sport", :before(:maghrib, 5), 60, shorten_to: 10),
    activity("bath", :before(:maghrib, 5), 20),
    activity("recite", :after(:subuh, 10), 45),
    activity("sweep", :after(:subuh, 10), 15),
  ])
    == [
      "04:30–05:15 recite", "05:15–05:30 sweep", "07:00–08:30 lesson", "16:05–17:05 sport",
      "17:05–17:25 bath",
    ]
}

test "an activity shortens to make room for one that may not" {
  expect laid_out([
    activity("recite", :after(:maghrib, 0), 40, shorten_to: 10),
    activity("dinner", :before(:isya, 0), 25),
  ]) == ["18:00–18:15 recite", "18:15–18:40 dinner"]
}

test "of two that may shorten, the higher in the list keeps more" {
  expect laid_out([
    activity("dinner", :before(:isya, 0), 25, shorten_to: 10),
    activity("recite", :after(:maghrib, 0), 40, shorten_to: 10),
  ]) == ["18:00–18:15 recite", "18:15–18:40 dinner"]
}

test "a fixed lesson gives up time only once what's tied to a prayer is at its shortest" {
  lesson = activity("lesson", :clock(740), 80, shorten_to: 40)
  expect laid_out([activity("lunch", :after(:dzuhur, 0), 50, shorten_to: 20), lesson])
    == ["11:50–12:20 lunch", "12:20–13:40 lesson"]
  expect laid_out([activity("lunch", :after(:dzuhur, 0), 50, shorten_to: 40), lesson])
    == ["11:50–12:30 lunch", "12:30–13:40 lesson"]
}

test "a lesson that a prayer falls in keeps its longer side, if it may shorten that far" {
  expect laid_out([activity("a", :clock(600), 120, shorten_to: 80)]) == ["10:00–11:20 a"]
  expect laid_out([activity("a", :clock(660), 120, shorten_to: 30)]) == ["11:50–13:00 a"]
  expect laid_out([activity("a", :clock(600), 120, shorten_to: each(81, none))]).is_empty()
}

test "what can't fit is left out, and the rest go on" {
  expect laid_out([
    activity("recite", :after(:maghrib, 0), 30),
    activity("dinner", :after(:maghrib, 0), 25),
    activity("tea", :after(:maghrib, 0), 10),
    activity("too late", :clock(1430), 20),
    activity("too early", :before(:subuh, 360), 20),
  ]) == ["18:00–18:30 recite", "18:30–18:40 tea"]
}

test "only the activities for this kind of day are laid out" {
  expect lay_out([activity("lesson", :clock(420), 90)], :friday, sample_day).ideal.is_empty()
}

test "nothing is shortened while there's free time that it could use" (activities: List<Activity>) {
  expect_no_idle_shortening(activities)
}

fn expect_no_idle_shortening(activities: [Activity]) {
  layout = lay_out(activities, :ordinary, sample_day)
  for at, session in layout.ideal {
    slot = layout.slots[at]
    if session.span.minutes() == slot.length.high { continue }
    before = if at == 0 { 0 } else { layout.ideal[at - 1].span.end }
    after = layout.ideal.get(at + 1)?.span.start else day_minutes
    expect session.span.start == max(before, slot.start.low)
    expect session.span.end == min(after, slot.end.high)
  }
}

test "what follows a prayer stays ahead of a lesson that the prayer has run into" {
  expect laid_out([
    activity("lesson", :clock(700), 120, shorten_to: 60),
    activity("lunch", :after(:dzuhur, 0), 30),
  ]) == ["11:50–12:20 lunch", "12:20–13:40 lesson"]
}

test "an activity that can't fit beside its prayer goes past what's in its way" {
  expect laid_out([activity("study", :after(:isya, 0), 75), activity("snack", :clock(1170), 10)])
    == ["19:30–19:40 snack", "19:40–20:55 study"]
  expect laid_out([activity("sport", :before(:maghrib, 0), 75), activity("tea", :clock(1020), 10)])
    == ["15:45–17:00 sport", "17:00–17:10 tea"]
}

test "it shortens to stay beside its prayer, if it may" {
  expect laid_out([
    activity("study", :after(:isya, 0), 75, shorten_to: 20),
    activity("snack", :clock(1170), 10),
  ]) == ["19:10–19:30 study", "19:30–19:40 snack"]
}

test "what's listed below it still follows it, unless there's only room ahead" {
  (study, snack) = (activity("study", :after(:isya, 0), 75), activity("snack", :clock(1170), 10))
  wash = activity("wash", :after(:isya, 0), 15)
  expect laid_out([study, snack, wash])
    == ["19:30–19:40 snack", "19:40–20:55 study", "20:55–21:10 wash"]
  expect laid_out([study, snack, wash, activity("watch", :clock(1260), 180)])
    == ["19:10–19:25 wash", "19:30–19:40 snack", "19:40–20:55 study", "21:00–24:00 watch"]
}

fn admitted(activities: [Activity]) -> List<Size> {
  lay_out(activities, :ordinary, sample_day).ideal.map(session => session.activity)
}

test "nothing is left out for the sake of what comes after it in priority" (crowd: Crowd) {
  activities = crowding(crowd)
  for position, ours in crowd {
    // The others are taken off this kind of day, so that the positions stay the same.
    var first = copy activities
    for at, other in crowd {
      is_ahead = if (other.hook == :clock) == (ours.hook == :clock) {
        at <= position
      } else {
        other.hook == :clock
      }

      if not is_ahead { first[at].days = [:friday] }
    }

    expect admitted(first).has(position) == admitted(activities).has(position)
  }
}

test "nor is anything shortened beside free time, in a crowded afternoon" (crowd: Crowd) {
  expect_no_idle_shortening(crowding(crowd))
}
