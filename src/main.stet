// The almanac command. It reads a campaign and a span of days, and prints their weather.
import cli
import io
import system
import user
import ./almanac { Almanac }
import ./calendar { Calendar, Day }
import ./campaign { Campaign }
import ./description { Units }
import ./march { March }
import ./selection

const default_days = 7

type DayCount = Int where it >= 1

// Prints the daily weather of a roleplaying campaign's regions, or of a party on a journey.
data Options {
  campaign: cli.File,   // the JSON file that describes the campaign
  from: Text?,          // the first day, as a day number or a date like "3 Thaw 1492" (default 1)
  to: Text?,            // the last day, written the same way
  days: DayCount?,      // how many days to show, which is 7 without this or --to
  regions: List<Text>,  // show only this region
  journey: Text?,       // follow this journey, by default from its start to its arrival
  seed: u64?,           // use this seed in place of the campaign's
  imperial: Bool,       // show the weather in Fahrenheit, inches and miles an hour
} where to is none or days is none, "give either --to or --days, but not both"

Options is cli.Cli {
  campaign as "CAMPAIGN"
  from as "--from DAY"
  to as "--to DAY"
  days as "-n --days COUNT"
  regions as "-r --region NAME"
  journey as "-j --journey NAME"
}

// The ways that a run can fail. Each one holds the message for the user.
type Failure = bad_input(Text) | output_failed(Text)

fn read_campaign(file: cli.File) -> Campaign {
  source = io.read(file.path()) catch e { fail Failure.bad_input(e.unquoted()) }
  campaign.parse(source) catch e { fail Failure.bad_input("{file.text()}: {e}") }
}

fn follow(world: Campaign, name: Str) -> March {
  journey = selection.named_journey(world, name) catch e { fail Failure.bad_input("{e}") }
  March(world, journey) catch e { fail Failure.bad_input("journey {journey.name} {e}") }
}

fn first_day(options: Options, dates: Calendar, by_default: Day) -> Day {
  text = options.from else return by_default
  dates.parse_day(text) catch e { fail Failure.bad_input("--from: {e}") }
}

// Returns none without --to.
fn last_day(options: Options, dates: Calendar, first: Day) -> Day? {
  last = dates.parse_day(try options.to) catch e { fail Failure.bad_input("--to: {e}") }
  if last < first {
    fail Failure.bad_input("--to is before the first day, {dates.date_text(first)}")
  }

  last
}

// Returns the first and last days to show.
fn chosen_span(options: Options, dates: Calendar) -> (Day, Day) {
  first = first_day(options, dates, 1)
  if last_day(options, dates, first) is some(last) { return (first, last) }

  days = options.days else default_days
  if days - 1 > calendar.max_day - first {
    fail Failure.bad_input("the span is too long: {calendar.BadDay.too_far}")
  }

  (first, first + days - 1)
}

// The same for a journey, leaving out the days that are outside it.
fn span_within(march: March, options: Options, dates: Calendar) -> (Day, Day) {
  claim if succeeds { march.start <= result.0 <= result.1 <= march.arrival() }

  from = first_day(options, dates, march.start)
  to = last_day(options, dates, from) else march.arrival()
  first = max(from, march.start)
  var last: Int = min(to, march.arrival())
  if options.days is some(days) and days <= last - from { last = from + days - 1 }
  if last < first {
    extent = "{dates.date_text(march.start)} to {dates.date_text(march.arrival())}"
    fail Failure.bad_input(
      "none of those days is in journey {march.name}, which runs from {extent}"
    )
  }

  (first, last)
}

fn run(options: Options) {
  var world = read_campaign(options.campaign)
  if options.seed is some(seed) { world.seed = seed }
  party: March? = if options.journey is some(name) { follow(world, name) } else { none }
  (first, last) = match party {
    some(march) => span_within(march, options, world.calendar)
    none => chosen_span(options, world.calendar)
  }

  units: Units = if options.imperial { :imperial } else { :metric }
  book = Almanac(world, options.regions, party, units) catch e { fail Failure.bad_input("{e}") }

  // This prints straight to standard output unless that is a terminal.
  user.any_pager(add => book.write(first, last, add)) catch e {
    fail Failure.output_failed("the almanac is incomplete: {e}")
  }
}

// Prints the message on standard error, with any control characters escaped, and returns the code.
fn report_error(exit_code: u8, message: Str) -> u8 {
  io.report(exit_code, "almanac: {system.unquoted_line(message)}")
}

fn main() -> u8 {
  options = cli.read<Options>("almanac") catch e { return cli.report(e) }
  run(options) catch failure {
    return match failure {
      :bad_input(message) => report_error(2, message)
      :output_failed(message) => report_error(3, message)
    }
  }

  0
}
