expect clock(0) == "0:00" and clock(65) == "1:05" and clock(3_599) == "59:59"
expect clock(3_600) == "1:00:00" and clock(3_750) == "1:02:30"

expect ShowTime.read("12:30")?.seconds == 750
expect ShowTime.read(each("62:30", "1:02:30"))?.seconds == 3_750

test "a time that could be misread, or is too late, is refused" {
  text =
    each("", "12", "12:3", "12:60", "-1:00", "1:2:30", ":30", "6:00:01", "9999999999999999999:00")
  expect ShowTime.read(text) is none
}

test "a time reads back as it's written" (time: ShowTime) { expect ShowTime.read("{time}") == time }
