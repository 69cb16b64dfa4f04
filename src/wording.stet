// Puts statements and verdicts into English, for an employee to read.

import unicode
import ./statement { Line, LineKind, Portion, Shortfall, Statement, Term, Totals, owed_at }
import ./verdict { Verdict }

pub fn statement_text(statement: Statement) -> Text {
  Statement { period, totals, portions, lines, shortfalls } = statement
  changes = lines.map(line_row)
  remaining = portions.filter(portion => portion.totals.remaining > 0).map(portion_row)
  uncovered = shortfalls.map(shortfall_row)

  "Leave from {period.first} to {period.last}, in hours and minutes\n"
    + section("Summary", total_rows(totals), [:left, :right])
    + section("Borrowing", debt_rows(totals), [:left, :right])
    + section("Changes, and the balance after each", changes, [:left, :left, :right, :right])
    + section("What remains, in the order it will be spent", remaining, [:right])
    + section("Vacation that no leave covers", uncovered, [:left, :right])
}

pub fn verdict_text(verdict: Verdict) -> Text {
  match verdict {
    :covered => "Covered."
    :covered_by_borrowing(debt) =>
      "Covered by borrowing from {debt.from}, with up to {hours(debt.most_owed)} hours owed."
    :nearly_covered(gap) =>
      "Nearly covered: {hours(gap.minutes)} hours would be uncovered from {gap.from}."
    :not_enough_leave(gap) =>
      "Refused: leave runs out on {gap.from}, and {hours(gap.minutes)} hours would be uncovered."
    :uncovers_approved(gap) =>
      "Refused: it takes {hours(gap.minutes)} hours that approved vacation needs from {gap.from}."
    :owes_on_leaving(debt) =>
      "Refused: {hours(debt.minutes)} more hours would be owed on leaving on {debt.last_day}."
  }
}

fn section(title: Str, rows: [List<Text>], alignments: [unicode.Align]) -> Text {
  if rows.is_empty() { "" } else { "\n{title}\n{unicode.format_table(rows, alignments)}" }
}

fn total_rows(totals: Totals) -> List<List<Text>> {
  [
    ["  opening", hours(totals.opening)],
    ["+ earned", hours(totals.earned)],
    ["- used", hours(totals.used)],
    ["- expired", hours(totals.expired)],
    ["= remaining", hours(totals.remaining)],
  ]
}

fn debt_rows(totals: Totals) -> List<List<Text>> {
  var rows = List<List<Text>>()
  owed = owed_at(totals.remaining)
  if totals.borrowed > 0 { rows.push(["borrowed", hours(totals.borrowed)]) }
  if totals.repaid > 0 { rows.push(["repaid", hours(totals.repaid)]) }
  if owed > 0 { rows.push(["owed at the end", hours(owed)]) }
  rows
}

fn line_row(line: Line) -> List<Text> {
  change = "{sign(line.kind)}{hours(line.minutes)}"
  term = line.term else return ["{line.date}", label(line.kind), change, hours(line.balance)]
  ["{line.date}", label(line.kind), change, hours(line.balance), term_text(term)]
}

fn portion_row(portion: Portion) -> List<Text> {
  [hours(portion.totals.remaining), term_text(portion.term)]
}

fn shortfall_row(shortfall: Shortfall) -> List<Text> {
  ["{shortfall.date}", hours(shortfall.minutes)]
}

table label(kind: LineKind) -> Str {
  :earned    => "earned"
  :used      => "used"
  :expired   => "expired"
  :forfeited => "over carry-over limit"
  :borrowed  => "borrowed"
  :repaid    => "repaid"
}

// How a line moves the balance.
table sign(kind: LineKind) -> Str {
  :earned                                      => "+"
  :repaid                                      => ""
  :used or :borrowed or :expired or :forfeited => "-"
}

fn term_text(term: Term) -> Text {
  last = term.expires else return "leave of {term.earned_on}, never expires"
  "leave of {term.earned_on}, good through {last}"
}

fn hours(minutes: Int) -> Text {
  minus = if minutes < 0 { "-" } else { "" }
  "{minus}{minutes.abs() / 60}:{(minutes.abs() % 60).zero_pad(2)}"
}
