// A campaign's calendar, and the conversions between its dates and day numbers.
import ./names { Name }

pub const max_day = 1_000_000_000

// Day 1 is the first day of the calendar's first year. Earlier days are 0, -1 and so on.
pub type Day = Int where -max_day <= it <= max_day
pub type FirstYear = Int where -1_000_000_000 <= it <= 1_000_000_000
pub type MonthLength = Int where 1 <= it <= 1_000_000

pub data Month { name: Name, days: MonthLength }

pub type Months = List<Month>
  where it.size > 0, "needs at least one month",
    names.are_distinct(it.map(month => month.name)), "can't have two months with the same name"

pub data Calendar { months: Months, first_year: FirstYear = 1 }

// `month` is a position in the calendar's list, from 0, and `day` counts from 1.
pub data Date { year: Int, month: Int, day: Int }

pub spec fn Calendar.has_date(self, date: Date) -> Bool {
  0 <= date.month < @months.size and 1 <= date.day <= @months[date.month].days
}

pub spec fn total_days(months: [Month]) -> Int { months.sum(month => month.days) }

// The day number of a real date: the whole years before it, then the whole months, then its day.
pub spec fn Calendar.days_through(self, date: Date) -> Int {
  (date.year - @first_year) * total_days(@months) + total_days(@months[..date.month]) + date.day
}

pub fn Calendar.year_length(self) -> Int {
  claim result == total_days(@months) and result >= 1

  @months.sum(month => month.days)
}

pub fn Calendar.date_of(self, day: Day) -> Date {
  claim @has_date(result)
  claim @days_through(result) == day
  claim terminates

  year_length = @year_length()
  year = @first_year + (day - 1).floor_div(year_length)
  day_of_year = (day - 1).floor_mod(year_length)
  var month = 0, days_left = day_of_year
  while days_left >= @months[month].days {
    invariant 0 <= days_left == day_of_year - total_days(@months[..month])

    days_left -= @months[month].days
    month += 1
  }

  Date { year, month, day: days_left + 1 }
}

// Returns none if the calendar has no such date, or if it's too far off to have a day number.
pub fn Calendar.day_of(self, date: Date) -> Day? {
  claim (result is not none) == (@has_date(date) and -max_day <= @days_through(date) <= max_day)
  claim if result is some(day) { day == @days_through(date) }

  month = try @months.get(date.month)
  if not 1 <= date.day <= month.days { return none }
  earlier_years = (i128(date.year) - @first_year) * @year_length()
  earlier_months = @months[..date.month].sum(earlier => earlier.days)
  Day.of(try Int.of(earlier_years + earlier_months + date.day))
}

pub proof fn day_converts_to_a_date_and_back(calendar: Calendar, day: Day) {
  claim calendar.day_of(calendar.date_of(day)) == day
}

pub fn Calendar.find_month(self, name: Str) -> Int? {
  @months.find_where(month => names.are_same(month.name, name))
}

// Writes a day as a date, such as "12 Deepwinter 1492".
pub fn Calendar.date_text(self, day: Day) -> Text {
  claim any date: Date {
    @has_date(date)
      and @days_through(date) == day
      and result == "{date.day} {@months[date.month].name} {date.year}"
  }

  date = @date_of(day)
  "{date.day} {@months[date.month].name} {date.year}"
}

pub type BadDay = malformed | unknown_month(Text) | not_in_month(Month) | too_far

pub BadDay is Shown {
  fn text(self) -> Text {
    match self {
      :malformed => "expected a day number, or a date written as DAY MONTH YEAR"
      :unknown_month(name) => "the calendar has no month named {name}"
      :not_in_month(month) => "{month.name} has {month.days.with_noun("day", "days")}"
      :too_far => "day numbers run from {(-max_day).with_commas()} to {max_day.with_commas()}"
    }
  }
}

// Reads a day number, or a date as `date_text` writes it.
pub fn Calendar.parse_day(self, text: Str) -> Day {
  if text.trim().to_int() is some(number) { return Day.of(number) else fail BadDay.too_far }

  // A month's name may have spaces and digits in it, so it's all that lies between the numbers.
  (day_text, some(rest)) = text.trim().cut(' ') else fail BadDay.malformed
  (month_name, some(year_text)) = rest.cut_last(' ') else fail BadDay.malformed
  day = day_text.to_int() else fail BadDay.malformed
  year = year_text.to_int() else fail BadDay.malformed
  month = @find_month(month_name) else fail BadDay.unknown_month(month_name)
  if not 1 <= day <= @months[month].days { fail BadDay.not_in_month(@months[month]) }
  @day_of(Date { year, month, day }) else fail BadDay.too_far
}
