// The almanac command. It reads a campaign and a span of days, and prints their weather.
import cli
import io
import system
import user
import ./almanac { Almanac }
import ./calendar { Calendar, Day }
import ./campaign { Campaign }
import ./description { Units }
import ./march { March }
import ./selection

const default_days = 7

type DayCount = Int where it >= 1

// Prints the daily weather of a roleplaying campaign's regions, or of a party on a journey.
data Options {
  campaign: cli.File,   // the JSON file that describes the campaign
  from: Text?,          // the first day, as a day number or a date like "3 Thaw 1492" (default 1)
  to: Text?,            // the last day, written the same way
  days: DayCount?,      // how many days to show, which is 7 without this or --to
  regions: List<Text>,  // show only this region
  journey: Text?,       // follow this journey, by default from its start to its arrival
  seed: u64?,           // use this seed in place of the campaign's
  imperial: Bool,       // show the weather in Fahrenheit, inches and miles an hour
} where to is none or days is none, "give either --to or --days, but not both"

Options is cli.Cli {
  campaign as "CAMPAIGN"
  from as "--from DAY"
  to as "--to DAY"
  days as "-n --days COUNT"
  regions as "-r --region NAME"
  journey as "-j --journey NAME"
}

// The ways that a run can fail. Each one holds the message for the user.
type Failure = bad_input(Text) | output_failed(Text)

fn read_campaign(file: cli.File) -> Campaign {
  source = io.read(file.path()) catch e { fail Failure.bad_input(e.unquoted()) }
  campaign.parse(source) catch e { fail Failure.bad_input("{file.text()}: {e}") }
}

fn follow(world: Campaign, name: Str) -> March {
  journey = selection.named_journey(world, name) catch e { fail Failure.bad_input("{e}") }
  March(world, journey) catch e { fail Failure.bad_input("journey {journey.name} {e}") }
}

// The days that the options ask for. `last` is none without --to or -n. It isn't a Day, since -n
// can reach past the last day number.
data Asked { first: Day, last: i128? }

fn asked_days(options: Options, dates: Calendar, default_first: Day) -> Asked {
  first = parse_day_option("--from", options.from, dates) else default_first
  if options.days is some(days) { return Asked { first, last: i128(first) + days - 1 } }

  last = parse_day_option("--to", options.to, dates) else return Asked { first, last: none }
  if last < first {
    fail Failure.bad_input("--to is before the first day, {dates.date_text(first)}")
  }

  Asked { first, last: i128(last) }
}

// Returns none if the option wasn't given.
fn parse_day_option(option: Str, text: Text?, dates: Calendar) -> Day? {
  dates.parse_day(try text) catch e { fail Failure.bad_input("{option}: {e}") }
}

// Returns the first and last days to show without a journey. By default that's a week from day 1. A
// span that passes the last day number is refused.
fn span_without_journey(options: Options, dates: Calendar) -> (Day, Day) {
  asked = asked_days(options, dates, default_first: 1)
  last = Day.of(asked.last else (asked.first + default_days - 1))
    else fail Failure.bad_input("the span is too long: {calendar.BadDay.too_far}")
  (asked.first, last)
}

// Returns the first and last days to show of a journey. By default that's all of it. Days outside
// it are left out, even those past the last day number, and a span is refused if none remain.
fn span_of_journey(march: March, options: Options, dates: Calendar) -> (Day, Day) {
  claim if succeeds { march.start <= result.0 <= result.1 <= march.arrival() }

  asked = asked_days(options, dates, default_first: march.start)
  first = max(asked.first, march.start)
  last = min(asked.last else march.arrival(), march.arrival())
  if last < first {
    extent = "{dates.date_text(march.start)} to {dates.date_text(march.arrival())}"
    fail Failure.bad_input(
      "none of those days is in journey {march.name}, which runs from {extent}"
    )
  }

  (first, Day(last))
}

fn run(options: Options) {
  var world = read_campaign(options.campaign)
  if options.seed is some(seed) { world.seed = seed }
  party: March? = if options.journey is some(name) { follow(world, name) } else { none }
  (first, last) = match party {
    some(march) => span_of_journey(march, options, world.calendar)
    none => span_without_journey(options, world.calendar)
  }

  units: Units = if options.imperial { :imperial } else { :metric }
  book = Almanac(world, options.regions, party, units) catch e { fail Failure.bad_input("{e}") }

  // This prints straight to standard output unless that is a terminal.
  user.any_pager(add => book.write(first, last, add)) catch e {
    fail Failure.output_failed("the almanac is incomplete: {e}")
  }
}

// Prints the message on standard error, with any control characters escaped, and returns the code.
fn report_error(exit_code: u8, message: Str) -> u8 {
  io.report(exit_code, "almanac: {system.unquoted_line(message)}")
}

fn main() -> u8 {
  options = cli.read<Options>("almanac") catch e { return cli.report(e) }
  run(options) catch failure {
    return match failure {
      :bad_input(message) => report_error(2, message)
      :output_failed(message) => report_error(3, message)
    }
  }

  0
}
