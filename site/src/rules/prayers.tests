// 04:00, 11:30, 15:00, 17:40 and 18:50.
const times = PrayerTimes { subuh: 240, dzuhur: 690, ashar: 900, maghrib: 1060, isya: 1130 }

fn labels(day: PrayerDay) -> List<Text> { day.reserved.map(span => span.label()) }

test "a prayer keeps the minutes before and after its adhan" {
  day = PrayerDay(times, [Reserve { before: 10, after: 25 }; 5])
  expect labels(day) == ["03:50–04:25", "11:20–11:55", "14:50–15:25", "17:30–18:05", "18:40–19:15"]
  expect day.gap(0).label() == "00:00–03:50"
  expect day.gap(4).label() == "18:05–18:40"
  expect day.gap(evening).label() == "19:15–24:00"
}

test "a long Maghrib stops at the adhan for Isya, and leaves no gap" {
  day = PrayerDay(times, [Reserve { before: 10, after: 90 }; 5])
  expect labels(day)[3..] == ["17:30–18:50", "18:50–20:20"]
  expect day.gap(4).minutes() == 0
}
