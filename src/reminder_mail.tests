import time

test "a time is given in the teacher's zone as it will be on that day, or else in UTC" {
  winter = time.parse("2027-03-08T22:00:00Z") else panic("that's a time")
  expect time_in_words(winter, "America/New_York")
    == "Monday, March 8, 2027 at 5:00 PM EST (America/New_York)"
  expect time_in_words(winter + 168h, "America/New_York")
    == "Monday, March 15, 2027 at 6:00 PM EDT (America/New_York)"
  expect time_in_words(winter, "Asia/Kathmandu")
    == "Tuesday, March 9, 2027 at 3:45 AM +0545 (Asia/Kathmandu)"
  for name in ["UTC", "", "Mars/Olympus"] {
    expect time_in_words(winter, name) == "Monday, March 8, 2027 at 10:00 PM UTC"
  }
}
