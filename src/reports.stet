// The wording of the report.
import printf
import ./amendments { Change }
import ./bylaws { Event, Problem }
import ./surveys { Finding }
import ./towns { Place, Town }

pub data Report { text: Text, needs_checking: Bool }

pub fn write(town: Town, findings: [Finding]) -> Report {
  var required = List<Text>(), doubtful = List<Text>()
  for finding in findings {
    if finding.needs_seal {
      required.push(entry(heading(town, finding.place), requirement_lines(town, finding)))
    }

    if finding.is_in_doubt {
      doubtful.push(entry(heading(town, finding.place), doubt_lines(town, finding)))
    }
  }

  for stray in town.strays {
    doubtful.push(entry(stray_heading(stray), [describe(town, stray)]))
  }

  text = section("SEALS STILL REQUIRED ON {town.day}", required)
    + "\n"
    + section("TO CHECK BY HAND", doubtful)
  Report { text, needs_checking: not doubtful.is_empty() }
}

// A line for each flag on the bylaw with this title, or on any if there's no title.
pub fn flags(town: Town, title: Text?) -> List<Text> {
  var lines = List<Text>()
  for place in town.places() {
    if title is none or title == town.bylaws[place.bylaw].title {
      for failure in failed_changes(town, place) { lines.push("{heading(town, place)}: {failure}") }
    }
  }

  for stray in town.strays {
    // A change whose title is misspelled may have been meant for any bylaw.
    if title is none or title == stray.change.bylaw() or stray.problem == :no_such_bylaw {
      lines.push("{stray_heading(stray)}: {describe(town, stray)}")
    }
  }

  lines.map(line => printable(line))
}

fn requirement_lines(town: Town, finding: Finding) -> List<Text> {
  var lines = finding.demands.map(line => "says: {line}")
  for event in town.clause(finding.place).history {
    if event.problem is none { lines.push(describe(town, event)) }
  }

  if finding.is_in_doubt { lines.push("in doubt: see TO CHECK BY HAND") }
  lines
}

fn doubt_lines(town: Town, finding: Finding) -> List<Text> { failed_changes(town, finding.place) }

fn failed_changes(town: Town, place: Place) -> List<Text> {
  town.clause(place).history
    .filter(event => event.problem is not none)
    .map(event => describe(town, event))
}

fn describe(town: Town, event: Event) -> Text {
  amendment = town.applied[event.step]
  what = "{amendment.effective} {amendment.id}: {instruction(event.change)}"
  problem = event.problem else return "amended: {what}"
  "not applied: {what}, but {explain(problem)}"
}

fn instruction(change: Change) -> Text {
  match change {
    :replace(it) => "in {it.clause}, replace 「{it.words}」 with 「{it.by}」"
    :insert(it) => "insert {it.clause}"
    :renumber(it) => "renumber {it.clause} as {it.to}"
  }
}

table explain(problem: Problem) -> Str {
  :words_missing  => "those words aren't there"
  :number_taken   => "that number is taken"
  :no_such_clause => "there's no such clause"
  :no_such_bylaw  => "there's no such bylaw"
}

fn heading(town: Town, place: Place) -> Text {
  clause = town.clause(place)
  "{town.bylaws[place.bylaw].title} {clause.label}{clause.caption() else ""}"
}

fn stray_heading(stray: Event) -> Text { "{stray.change.bylaw()} {stray.change.clause()}" }

fn section(title: Str, entries: [Text]) -> Text { "{title}: {entries.size}\n{entries.join("")}" }

fn entry(title: Str, lines: [Text]) -> Text {
  "\n{printable(title)}\n{lines.map(line => "  {printable(line)}\n").join("")}"
}

// A server's text mustn't drive the terminal, or pass for a line of the report.
fn printable(line: Str) -> Text {
  printf.replace_control_chars(line.lines().join("⏎").replace("\t", " "))
}
