// Days, and dates as old records give them, which may lack the day or the month.
//
// `time.Date` won't do here, because it refuses days such as 29 February 1700, which are in the
// registers of countries that still kept the Julian calendar.
import json { Json }

pub type Month = Int where 1 <= it <= 12
pub type DayOfMonth = Int where 1 <= it <= 31

// A record's year has four digits, so that "51" isn't taken for a year.
pub type Year = Int where 1000 <= it <= 9999

const month_names: List<Text> = [
  "January", "February", "March", "April", "May", "June", "July", "August", "September", "October",
  "November", "December",
]

fn days_in(year: Int, month: Month) -> DayOfMonth {
  match month {
    2 => if year % 4 == 0 { 29 } else { 28 }
    4 | 6 | 9 | 11 => 30
    else => 31
  }
}

pub data Day { year: Int, month: Month, day: DayOfMonth }
  where 0 <= year <= 9999 and day <= days_in(year, month)

// A number that is larger for a later day, such as 18510330.
pub fn Day.rank(self) -> Int { @year * 10_000 + @month * 100 + @day }

// The claims compare days by their ranks, so this ties those to the calendar.
pub proof fn ranks_are_in_calendar_order(a: Day, b: Day) {
  claim (a.rank() < b.rank()) == ((a.year, a.month, a.day) < (b.year, b.month, b.day))
  claim (a.rank() == b.rank()) == (a == b)
}

table days_before(month: Month) -> Int {
  1  => 0
  2  => 31
  3  => 59
  4  => 90
  5  => 120
  6  => 151
  7  => 181
  8  => 212
  9  => 243
  10 => 273
  11 => 304
  12 => 334
}

// A number that goes up by one each day, so that two of them give the days in between.
pub fn Day.serial(self) -> Int {
  leap_days = (@year + if @month > 2 { 4 } else { 3 }) / 4
  @year * 365 + days_before(@month) + leap_days + @day
}

pub proof fn serials_count_the_days(a: Day, b: Day) {
  claim if a.year < 9999 { a.next().serial() == a.serial() + 1 }
  claim (a.serial() < b.serial()) == (a.rank() < b.rank())
}

pub fn Day.next(self) -> Day {
  require @year < 9999

  if @day < days_in(@year, @month) { return Day { ..self, day: @day + 1 } }
  if @month < 12 { return Day { year: @year, month: @month + 1, day: 1 } }
  Day { year: @year + 1, month: 1, day: 1 }
}

// The same day of the year, except that 29 February may have to become the 28th.
pub fn Day.years_earlier(self, years: Int) -> Day {
  require 0 <= years <= @year

  year = @year - years
  Day { year, month: @month, day: min(@day, days_in(year, @month)) }
}

Day is Shown {
  fn text(self) -> Text { "{@day} {month_names[@month - 1]} {@year}" }
}

pub data Date { year: Year, month: Month? = none, day: DayOfMonth? = none }
  where is_real(year, month, day), "there is no such day"

pub Date is Json

fn is_real(year: Year, month: Month?, day: DayOfMonth?) -> Bool {
  known_day = day else return true
  month is some(known_month) and known_day <= days_in(year, known_month)
}

// Whether an event with this date may have been on that day.
pub spec fn Date.covers(self, day: Day) -> Bool {
  day.year == @year
    and (@month is none or @month == some(day.month))
    and (@day is none or @day == some(day.day))
}

pub fn Date.first_day(self) -> Day {
  claim @covers(result)
  claim every day: Day {
    if @covers(day) { result.rank() <= day.rank() }
  }

  Day { year: @year, month: @month else 1, day: @day else 1 }
}

pub fn Date.last_day(self) -> Day {
  claim @covers(result)
  claim every day: Day {
    if @covers(day) { day.rank() <= result.rank() }
  }

  month = @month else 12
  Day { year: @year, month, day: @day else days_in(@year, month) }
}

// A vague date may mean any day from its first to its last.
pub proof fn covers_a_span(date: Date) {
  claim every day: Day {
    date.covers(day) == (date.first_day().rank() <= day.rank() <= date.last_day().rank())
  }
}

// True only if it's certain, so "1851" is neither before nor after "March 1851".
pub fn Date.is_before(self, other: Date) -> Bool {
  claim result == every day: Day {
    every other_day: Day {
      if @covers(day) and other.covers(other_day) { day.rank() < other_day.rank() }
    }
  }

  @last_day().rank() < other.first_day().rank()
}

pub fn Date.may_be_before(self, other: Date) -> Bool {
  claim result == any day: Day {
    any other_day: Day {
      @covers(day) and other.covers(other_day) and day.rank() < other_day.rank()
    }
  }

  @first_day().rank() < other.last_day().rank()
}

pub fn Date.may_equal(self, other: Date) -> Bool {
  claim result == any day: Day { @covers(day) and other.covers(day) }

  not @is_before(other) and not other.is_before(self)
}

// True only if it's certain, so "1851" isn't the same day as "1851".
pub fn Date.is_same_day(self, other: Date) -> Bool {
  claim result == every day: Day {
    every other_day: Day {
      if @covers(day) and other.covers(other_day) { day == other_day }
    }
  }

  prove @covers(@first_day()) and @covers(@last_day())
  prove other.covers(other.first_day()) and other.covers(other.last_day())
  @day is not none and self == other
}

Date is Shown {
  fn text(self) -> Text {
    month = @month else return "{@year}"
    if @day is none { "{month_names[month - 1]} {@year}" } else { "{@first_day()}" }
  }
}

// Reads "30 Mar 1851", "March 1851", "1851" or "1851-03-30". It refuses "3/4/1851", which means
// different days in different countries.
pub fn Date.parse(typed: Str) -> Date? {
  words = typed.words().list()
  match words {
    [day, month, year] => exact_date(year, try month_named(month), day)
    [month, year] => Date { year: try parse_year(year), month: try month_named(month) }
    [word] => match word.split('-').list() {
      [year] => Date { year: try parse_year(year) }
      [year, month, day] => exact_date(year, try Month.of(try month.parse_digits(10)), day)
      else => none
    }
    else => none
  }
}

fn parse_year(digits: Str) -> Year? { Year.of(try digits.parse_digits(10)) }

fn exact_date(year_digits: Str, month: Month, day_digits: Str) -> Date? {
  year = try parse_year(year_digits)
  day = try DayOfMonth.of(try day_digits.parse_digits(10))
  if is_real(year, month, day) { Date { year, month, day } } else { none }
}

// Three letters are enough to tell the months apart.
fn month_named(word: Str) -> Month? {
  start = word.trim_suffix(".").lower_ascii()
  if start.size < 3 { return none }
  Month.of(1 + try month_names.find_where(name => name.lower_ascii().starts_with(start)))
}
