expect clock_text(261) == "04:21" and clock_text(day_minutes) == "24:00"
expect length_text(0) == "0 min" and length_text(120) == "2 h" and length_text(425) == "7 h 5 min"

test "every minute of the day reads back as it's written" {
  for minute in 0..day_minutes { expect read_clock(clock_text(minute)) == minute }
}

test "a time may have a dot, one digit for its hour, or zero seconds" {
  expect read_clock(each("04.21", "4:21", "04:21:00")) == 261
}

test "anything else isn't a time" {
  expect read_clock(each("", "4", "4:2", "24:00", "04:60", "04:21:30", "-4:21", "1.2.2027")) is none
}
