fn on(text: Str) -> Date { Date.parse(text) else panic("that's a date") }

test "the estimate is within a day of when Indonesia began to fast" {
  (year, began) =
    each((1440, "2019-05-06"), (1443, "2022-04-03"), (1445, "2024-03-12"), (1446, "2025-03-01"))
  expect time.days_between(Ramadan { year }.first(), on(began)).abs() <= 1
}

test "a correction moves the first and last days" {
  ramadans =
    ramadans_near(on("2027-01-01"), on("2027-12-31"), [Ramadan { year: 1448, shift: 1, days: 29 }])
  expect day_of_fast(on("2027-02-08"), ramadans) is none
  expect day_of_fast(on("2027-02-09"), ramadans) == 1
  expect day_of_fast(on("2027-03-09"), ramadans) == 29
  expect day_of_fast(on("2027-03-10"), ramadans) is none
}

test "2030 has two Ramadans, and a table for June 2027 has none" {
  expect ramadans_near(on("2030-01-01"), on("2030-12-31"), []).map(it => it.year) == [1451, 1452]
  expect ramadans_near(on("2027-06-01"), on("2027-06-30"), []).is_empty()
}
