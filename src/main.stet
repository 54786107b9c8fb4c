// The almanac command. It reads a campaign and a span of days, and prints their weather.
import cli
import io
import system
import user
import ./almanac { Almanac }
import ./calendar { Calendar, Day }
import ./campaign { Campaign }

const default_days = 7

type DayCount = Int where it >= 1

// Prints the daily weather of a roleplaying campaign's regions.
data Options {
  campaign: cli.File,   // the JSON file that describes the campaign
  from: Text = "1",     // the first day, as a day number or a date such as "3 Thaw 1492"
  to: Text?,            // the last day, written the same way
  days: DayCount?,      // how many days to show, which is 7 without this or --to
  regions: List<Text>,  // show only this region
  seed: u64?,           // use this seed in place of the campaign's
} where to is none or days is none, "give either --to or --days, but not both"

Options is cli.Cli {
  campaign as "CAMPAIGN"
  from as "--from DAY"
  to as "--to DAY"
  days as "-n --days COUNT"
  regions as "-r --region NAME"
}

// The ways that a run can fail. Each one holds the message for the user.
type Failure = bad_input(Text) | output_failed(Text)

fn read_campaign(file: cli.File) -> Campaign {
  source = io.read(file.path()) catch e { fail Failure.bad_input(e.unquoted()) }
  campaign.parse(source) catch e { fail Failure.bad_input("{file.text()}: {e}") }
}

// Returns the first and last days to show.
fn chosen_span(options: Options, dates: Calendar) -> (Day, Day) {
  first = dates.parse_day(options.from) catch e { fail Failure.bad_input("--from: {e}") }
  if options.to is some(text) {
    last = dates.parse_day(text) catch e { fail Failure.bad_input("--to: {e}") }
    if last < first {
      fail Failure.bad_input("--to is before the first day, {dates.date_text(first)}")
    }

    return (first, last)
  }

  days = options.days else default_days
  if days - 1 > calendar.max_day - first {
    fail Failure.bad_input("the span is too long: {calendar.BadDay.too_far}")
  }

  (first, first + days - 1)
}

fn run(options: Options) {
  var world = read_campaign(options.campaign)
  if options.seed is some(seed) { world.seed = seed }
  (first, last) = chosen_span(options, world.calendar)
  book = Almanac(world, options.regions) catch unknown {
    known = world.regions.map(region => region.name).join(", ")
    fail Failure.bad_input("no region is named {unknown.name}. The campaign has {known}")
  }

  // This prints straight to standard output unless that is a terminal.
  user.any_pager(add => book.write(first, last, add)) catch e {
    fail Failure.output_failed("the almanac is incomplete: {e}")
  }
}

// Prints the message on standard error, with any control characters escaped, and returns the code.
fn report_error(exit_code: u8, message: Str) -> u8 {
  io.report(exit_code, "almanac: {system.unquoted_line(message)}")
}

fn main() -> u8 {
  options = cli.read<Options>("almanac") catch e { return cli.report(e) }
  run(options) catch failure {
    return match failure {
      :bad_input(message) => report_error(2, message)
      :output_failed(message) => report_error(3, message)
    }
  }

  0
}
