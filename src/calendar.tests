fn three_months() -> Calendar {
  Calendar {
    months: [
      Month { name: "Frost", days: 30 },
      Month { name: "High Feast", days: 1 },
      Month { name: "Sun", days: 29 },
    ],
    first_year: 1492,
  }
}

test "the days on each side of a month's end and a year's end" {
  calendar = three_months()
  expect calendar.date_of(1) == Date { year: 1492, month: 0, day: 1 }
  expect calendar.date_of(30) == Date { year: 1492, month: 0, day: 30 }
  expect calendar.date_of(31) == Date { year: 1492, month: 1, day: 1 }
  expect calendar.date_of(60) == Date { year: 1492, month: 2, day: 29 }
  expect calendar.date_of(61) == Date { year: 1493, month: 0, day: 1 }
  expect calendar.date_of(0) == Date { year: 1491, month: 2, day: 29 }
}

test "a date that isn't in the calendar has no day number" {
  (month, day) = each((0, 0), (0, 31), (1, 2), (3, 1), (-1, 1))
  expect three_months().day_of(Date { year: 1492, month, day }) is none
}

test "a date that's too far off has no day number" {
  year = each(Int.min_value(), -20_000_000, 20_000_000, Int.max_value())
  expect three_months().day_of(Date { year, month: 0, day: 1 }) is none
}

test "each day is the next page of a tear-off calendar" (calendar: Calendar, day: Day) {
  tomorrow = Day.of(day + 1) else return
  today = calendar.date_of(day)
  expected = if today.day < calendar.months[today.month].days {
    Date { ..today, day: today.day + 1 }
  } else if today.month + 1 < calendar.months.size {
    Date { year: today.year, month: today.month + 1, day: 1 }
  } else {
    Date { year: today.year + 1, month: 0, day: 1 }
  }

  expect calendar.date_of(tomorrow) == expected
}

test "a date is written with its month's name" {
  expect three_months().date_text(31) == "1 High Feast 1492"
}

test "a day is read from its number or its date" {
  expect three_months().parse_day(each("31", " 31 ", "1 High Feast 1492", "1  high feast 1492"))
    == 31
  expect three_months().parse_day("-5") == -5
}

test "a day that can't be read says why" {
  calendar = three_months()
  expect calendar.parse_day(
    each("", "Frost", "1 Frost", "one Frost 1", "1 Frost x")
  ) fails :malformed
  expect calendar.parse_day("1 Thaw 1492") fails :unknown_month("Thaw")
  expect calendar.parse_day(each("0 Sun 1492", "30 Sun 1492")) fails :not_in_month(_)
  expect calendar.parse_day(each("1000000001", "1 Sun 9000000000000000000")) fails :too_far
}

test "a written date reads back as the same day" (calendar: Calendar, day: Day) {
  expect calendar.parse_day(calendar.date_text(day)) == day
}

test "the first and last day numbers have dates, in the shortest year and the longest month" {
  calendar = Calendar {
    months: [Month { name: "Only", days: each(1, 1_000_000) }],
    first_year: each(-1_000_000_000, 1_000_000_000),
  }

  day = each(-1_000_000_000, 1_000_000_000)
  expect calendar.parse_day(calendar.date_text(day)) == day
}

test "a date reads back when its month's name looks like numbers" {
  name = each("5", "-1", "1 2 3", "3 Frost 7", "High  Feast")
  calendar = Calendar { months: [Month { name: "Frost", days: 9 }, Month { name, days: 9 }] }
  day = each(-20..=20)
  expect calendar.parse_day(calendar.date_text(day)) == day
}
