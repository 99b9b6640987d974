// stamps report PHRASES [--on DATE]
// stamps text [TITLE] [--on DATE]
//
// BYLAWS_URL and AMENDMENTS_URL say where the two servers are.
import cli
import io
import settings
import time { Date }
import ./phrases
import ./reports
import ./servers
import ./surveys
import ./towns { Town }

// Rebuilds a town's bylaws from the servers at BYLAWS_URL and AMENDMENTS_URL.
data Options {
  on: Date?,  // the day to rebuild them for, as in 2027-04-01 (default: today in Japan)
  command: Command,
}

type Command =
  | report(phrases: cli.File)  // list the clauses that demand a seal, by the phrases in a file
  | text(title: Text?)         // print the rebuilt text of one bylaw, or of all

Options is cli.Cli { on as "--on DATE", command as "COMMAND" }

table Exit       | code: u8 {
  clear          | 0
  needs_checking | 1
  bad_usage      | 2
  bad_server     | 3
  output_lost    | 4
}

data Stop { exit: Exit, message: LogLine }

// Japan has no daylight saving time.
fn today_in_japan() -> Date { time.date(Clock.now() + 9h) }

fn fetch_town(day: Date) -> Town {
  (originals, published) = servers.fetch() catch e {
    fail match e {
      settings.Invalid(invalid) => Stop { exit: :bad_usage, message: "{invalid}" }
      servers.Failure(:bad_setting(message)) => Stop { exit: :bad_usage, message }
      servers.Failure(:unusable(message)) => Stop { exit: :bad_server, message }
    }
  }

  towns.rebuild(originals, published, day)
}

fn print(text: Str) {
  io.write_stdout(text) catch e {
    fail Stop { exit: :output_lost, message: "output was lost: {e}" }
  }
}

fn print_report(day: Date, phrases_file: Path) -> Exit {
  list = phrases.parse(io.read_text(phrases_file)) catch e {
    fail Stop { exit: :bad_usage, message: "can't use the list of phrases: {e}" }
  }

  town = fetch_town(day)
  report = reports.write(town, surveys.survey(town, list))
  print(report.text)
  if report.needs_checking { :needs_checking } else { :clear }
}

fn print_text(day: Date, title: Text?) -> Exit {
  town = fetch_town(day)
  chosen = town.bylaws.filter(bylaw => title is none or title == bylaw.title)
  if title is some(named) and chosen.is_empty() {
    fail Stop { exit: :bad_usage, message: "no bylaw called {named} is in force on {day}" }
  }

  print(chosen.map(bylaw => bylaw.full_text()).join("\n"))
  flags = reports.flags(town, title)
  for flag in flags { io.print_error("stamps: {flag}") }
  if flags.is_empty() { :clear } else { :needs_checking }
}

fn run(options: Options) -> Exit {
  day = options.on else today_in_japan()
  match options.command {
    :report(file) => print_report(day, file.path())
    :text(title) => print_text(day, title)
  }
}

fn main() -> u8 {
  options = cli.read<Options>("stamps") catch e { return cli.report(e) }
  exit = run(options) catch stop { return io.report(stop.exit.code, "stamps: {stop.message}") }
  exit.code
}
