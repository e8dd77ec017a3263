test "a range names a year only once" {
  first = Date { year: 2027, month: 12, day: 30 }
  expect date_range(first, first) == "30 December 2027"
  expect date_range(first, days_after(first, 1)) == "30 December – 31 December 2027"
  expect date_range(first, days_after(first, 2)) == "30 December 2027 – 1 January 2028"
}
