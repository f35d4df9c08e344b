// Reads a saved running order as the cook would, and judges it by the page that she wrote. Nothing
// here looks inside the plan.
import ./dinners { Dinner, Written }
import ./page
import ./plan { Plan }
import ./wording

// A step that begins and ends so many minutes before the meal.
type Row { step: Written, start: Int, end: Int }

fn days_in(heading: Str) -> Int {
  match heading {
    "(on the day)" => 0
    "(the day before)" => 1
    else => heading.trim_prefix("(").trim_suffix(" days before)").to_int() else panic("not a day")
  }
}

// Expects each line to be exactly its dish's next step, and the last to be the meal.
fn read_rows(dinner: Dinner, lines: [Str]) -> List<Row> {
  var unread = dinner.steps(), rows = List<Row>(), days = 0
  for line in lines[..lines.size - 1] {
    if line.starts_with("(") {
      expect days_in(line) != days
      days = days_in(line)
      continue
    }

    (clock, some(words)) = line.trim_start().cut_text("  ") else panic("a row has two columns")
    at = unread.find_where(step => words.starts_with("{step.name()}: ")) else panic("an extra row")
    step = unread.remove(at)
    start = dinner.minutes_before(clock, days)
    end = start - step.minutes()
    brackets = "[{step.kind.needs} until {dinner.clock(end)}]"
    expect clock == dinner.clock(start)
    expect words == "{step.name()}: {step.sentence()} {brackets}{step.flags()}"
    rows.push(Row { step, start, end })
  }

  expect unread.is_empty() and days == 0
  expect lines[lines.size - 1].trim_start() == "{dinner.clock(0)}  Serve."
  rows
}

fn can_overlap(a: Written, b: Written) -> Bool {
  if a.dish == b.dish or (a.kind.takes_hands and b.kind.takes_hands) { return false }
  not a.needs_change_for(b)
}

// Returns the soonest that `later` can begin, if it has to wait for `row`.
fn soonest_after(row: Row, later: Written) -> Int {
  row.end - if row.step.needs_change_for(later) { 10 } else { 0 }
}

fn expect_rules_kept(rows: [Row]) {
  for at, row in rows {
    expect row.end >= 0
    for later in rows[at + 1..] {
      expect later.start
        <= if can_overlap(row.step, later.step) {
          row.start
        } else {
          soonest_after(row, later.step)
        }
    }
  }
}

// Returns the rows that have no minute to spare, either back to the start or on to the meal.
fn rows_with_no_slack(rows: [Row]) -> List<Row> {
  var after_start = List<Row>(), found = List<Row>()
  for row in rows {
    if row.start == rows[0].start or after_start.any(earlier => holds_up(earlier, row)) {
      after_start.push(row)
    }
  }

  for row in after_start.reversed() {
    if row.end == 0 or found.any(later => holds_up(row, later)) { found.push(row) }
  }

  found
}

fn holds_up(a: Row, b: Row) -> Bool {
  soonest_after(a, b.step) == b.start and not can_overlap(a.step, b.step)
}

fn expect_right_order(written: Dinner) {
  text = wording.running_order(Plan.new(page.read(written.page())))
  dinner = written.as_read()
  lines = text.lines()
  blank = lines.find("") else panic("the head ends with a blank line")
  rows = read_rows(dinner, lines[blank + 1..])
  expect_rules_kept(rows)

  day = if lines[blank + 1].starts_with("(") { " {lines[blank + 1]}" } else { "" }
  start = "Start at {dinner.clock(rows[0].start)}{day}"
  expect lines[0] == "Running order"
  expect lines[1].starts_with("No serving time") == (dinner.dial is :countdown)
  expect rows_with_no_slack(rows)
    .any(row => lines[blank - 1] == "{start}, forced by {row.step.name()}: {row.step.sentence()}")
}

test "the saved running order has what was written, and keeps the rules" (dinner: Dinner) {
  expect_right_order(dinner)
}

test "so does one that's served around midnight or noon, on any clock" {
  expect_right_order(Dinner {
    dial: each(dinners.Dial.all),
    served_at: each(0, 1, 59, 60, 719, 720, 721, 780, 1439),
    first: Written { dish: 0, kind: :rest, length: :hours(24) },
    others: [
      Written { dish: 0, kind: :bake_gas, length: :hours(1) },
      Written { dish: 1, kind: :grill, length: :missing },
    ],
  })
}
