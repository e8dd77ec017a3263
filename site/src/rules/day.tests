import ../helpers { sample_day }

fn described(day: Day) -> List<Text> {
  day.blocks.map(block => {
    what = match block.use {
      :prayer(prayer) => "{prayer.label}"
      :activity(position) => "#{position}"
      :free => "free"
      :sleep => "sleep"
    }

    "{block.span.label()} {what}"
  })
}

test "prayers, free time and sleep fill in around the sessions" {
  day = Day(sample_day, [
    Session { activity: 2, span: Span { start: 200, end: 230 } },
    Session { activity: 0, span: Span { start: 420, end: 600 } },
    Session { activity: 1, span: Span { start: 1200, end: 1260 } },
  ])
  expect described(day) == [
    "00:00–03:20 sleep", "03:20–03:50 #2", "03:50–04:20 Subuh", "04:20–07:00 free",
    "07:00–10:00 #0", "10:00–11:20 free", "11:20–11:50 Dzuhur", "11:50–14:50 free",
    "14:50–15:20 Ashar", "15:20–17:30 free", "17:30–18:00 Maghrib", "18:00–18:40 free",
    "18:40–19:10 Isya", "19:10–20:00 free", "20:00–21:00 #1", "21:00–24:00 sleep",
  ]
  expect (day.wake_up(), day.lights_out()) == (200, 1260)
}

test "with no activities, the night runs from Isya to Subuh" {
  day = Day(sample_day, [])
  expect (day.wake_up(), day.lights_out()) == (230, 1150)
  expect day.blocks.size == 11
}
