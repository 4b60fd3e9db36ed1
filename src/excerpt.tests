const week = "4 mon + 4 tue + 4 wed + 4 thu + 4 fri + 4 sat + 4 sun"

expect excerpt(week, 53) == week
expect excerpt(week, 40) == "4 mon + 4 tue + ... 4 sat + 4 sun"
expect excerpt("é".repeat(30), 20) == "éééééééé... éééééééé"

test "what differs is kept, with its neighbors if there's room" {
  lie = week.replace("4 thu", "9 thu")
  expect excerpt(lie, 40, week) == "... 4 wed + 9 thu + 4 fri + ..."
  expect excerpt(lie, 20, week) == "... 9 thu + ..."
}

test "a good that's no longer named leaves its neighbors" {
  expect excerpt(week.replace("4 thu + ", ""), 40, week) == "... 4 wed + 4 fri + ..."
}

test "both ends of a move are kept" {
  lie = week.replace("4 tue", "3 tue").replace("4 sat", "5 sat")
  expect excerpt(lie, 30, week) == "... 3 tue + ... 5 sat + ..."
}

test "a text that isn't a list keeps the words that differ" {
  bid = "a bid from the night team for 30 hours with a seniority of 4 years"
  expect excerpt(bid, 30, bid.replace("30", "35")) == "... for 30 hours ..."
}

test "an excerpt fits, and has dots unless it's whole" (
  first: List<Text>,
  second: List<Text>,
  extra: u8,
) {
  (text, width) = (first.join(", "), 20 + Int(extra) % 40)
  other = (first.first_items(extra % 3) + second + first.last_items(extra % 2)).join(", ")
  short = excerpt(text, width, other)
  expect short.char_count() <= width and (short == text or short.contains("..."))
}
