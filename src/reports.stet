// The wording of the report.
import printf
import ./amendments { Change }
import ./bylaws { Event, Problem }
import ./chains
import ./links { Reason }
import ./surveys { Finding }
import ./towns { Place, Town }

pub data Report { text: Text, needs_checking: Bool }

pub fn write(town: Town, findings: [Finding]) -> Report {
  var required = List<Text>(), doubtful = List<Text>()
  for at, finding in findings {
    if finding.needs_seal {
      required.push(entry(heading(town, finding.place), requirement_lines(town, findings, at)))
    }

    if finding.is_in_doubt {
      doubtful.push(entry(heading(town, finding.place), doubt_lines(town, findings, at)))
    }
  }

  for stray in town.strays {
    doubtful.push(entry(stray_heading(stray), [describe(town, stray)]))
  }

  text = section("SEALS STILL REQUIRED ON {town.day}", required)
    + "\n"
    + section("TO CHECK BY HAND", doubtful)
  Report { text, needs_checking: not doubtful.is_empty() }
}

// A line for each flag on the bylaw with this title, or on any if there's no title.
pub fn flags(town: Town, title: Text?) -> List<Text> {
  var lines = List<Text>()
  for place in town.places() {
    if title is none or title == town.bylaws[place.bylaw].title {
      for failure in failed_changes(town, place) { lines.push("{heading(town, place)}: {failure}") }
    }
  }

  for stray in town.strays {
    // A change whose title is misspelled may have been meant for any bylaw.
    if title is none or title == stray.change.bylaw() or stray.problem == :no_such_bylaw {
      lines.push("{stray_heading(stray)}: {describe(town, stray)}")
    }
  }

  lines.map(line => printable(line))
}

// Where the clause's seals come from, and the amendments to every clause on the way there.
fn requirement_lines(town: Town, findings: [Finding], start: Size) -> List<Text> {
  citing = findings[start].place
  var lines = List<Text>(), events = List<Event>()
  for chain in chains.from(
    start,
    at => findings[at].lenders.filter(lender => findings[lender].needs_seal),
  ) {
    source = findings[chain[chain.size - 1]]
    events.append(town.clause(source.place).history.filter(event => event.problem is none))
    if chain.size == 1 {
      lines.append(source.demands.map(line => "says: {line}"))
    } else if not source.demands.is_empty() {
      route = chain[1..].map(at => name_from(citing, town, findings[at].place))
      lines.push("borrows: {route.join(" → ")}")
      lines.append(source.demands.map(line => "  which says: {line}"))
    }
  }

  events.sort_by(event => event.step)
  for event in events {
    title = event.change.bylaw()
    lines.push(
      describe(town, event)
        + if title == town.bylaws[citing.bylaw].title { "" } else { " ({title})" }
    )
  }

  if findings[start].is_in_doubt { lines.push("in doubt: see TO CHECK BY HAND") }
  lines
}

fn doubt_lines(town: Town, findings: [Finding], at: Size) -> List<Text> {
  finding = findings[at]
  var lines = failed_changes(town, finding.place)
  for doubt in finding.doubts { lines.push("{warning(doubt.reason)}: {doubt.sentence}") }
  for lender in finding.lenders {
    if findings[lender].is_in_doubt {
      lines.push(
        "borrows a clause in doubt: {name_from(finding.place, town, findings[lender].place)}"
      )
    }
  }

  lines
}

table warning(reason: Reason) -> Str {
  :unknown_bylaw  => "borrows from outside the bylaws in force"
  :unknown_clause => "can't find what this borrows"
  :moved          => "cites another clause than when it was written"
  :reworded       => "rewords a seal phrase"
}

fn failed_changes(town: Town, place: Place) -> List<Text> {
  town.clause(place).history
    .filter(event => event.problem is not none)
    .map(event => describe(town, event))
}

fn describe(town: Town, event: Event) -> Text {
  amendment = town.applied[event.step]
  what = "{amendment.effective} {amendment.id}: {instruction(event.change)}"
  problem = event.problem else return "amended: {what}"
  "not applied: {what}, but {explain(problem)}"
}

fn instruction(change: Change) -> Text {
  match change {
    :replace(it) => "in {it.clause}, replace 「{it.words}」 with 「{it.by}」"
    :insert(it) => "insert {it.clause}"
    :renumber(it) => "renumber {it.clause} as {it.to}"
  }
}

table explain(problem: Problem) -> Str {
  :words_missing  => "those words aren't there"
  :number_taken   => "that number is taken"
  :no_such_clause => "there's no such clause"
  :no_such_bylaw  => "there's no such bylaw"
}

fn heading(town: Town, place: Place) -> Text {
  clause = town.clause(place)
  "{town.bylaws[place.bylaw].title} {clause.label}{clause.caption() else ""}"
}

// Leaves out the title within the citing clause's own bylaw.
fn name_from(citing: Place, town: Town, place: Place) -> Text {
  label = town.clause(place).label
  if place.bylaw == citing.bylaw { "{label}" } else { "{town.bylaws[place.bylaw].title} {label}" }
}

fn stray_heading(stray: Event) -> Text { "{stray.change.bylaw()} {stray.change.clause()}" }

fn section(title: Str, entries: [Text]) -> Text { "{title}: {entries.size}\n{entries.join("")}" }

fn entry(title: Str, lines: [Text]) -> Text {
  "\n{printable(title)}\n{lines.map(line => "  {printable(line)}\n").join("")}"
}

// A server's text mustn't drive the terminal, or pass for a line of the report.
fn printable(line: Str) -> Text {
  printf.replace_control_chars(line.lines().join("⏎").replace("\t", " "))
}
