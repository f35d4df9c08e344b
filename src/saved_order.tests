// Reads a saved running order as the cook would, and judges it by the page that she wrote. Nothing
// here looks inside the plan.
import ./dinners { Dinner, Written }
import ./page
import ./plan { Plan }
import ./wording

// A step that begins and ends so many minutes before the meal.
type Row { step: Written, start: Int, end: Int }

// A row for the oven, and the count of steps above it.
type OvenRow { start: Int, words: Text, steps_above: Size }

fn days_in(heading: Str) -> Int {
  match heading {
    "(on the day)" => 0
    "(the day before)" => 1
    else => heading.trim_prefix("(").trim_suffix(" days before)").to_int() else panic("not a day")
  }
}

// Expects each line to be exactly its dish's next step or for the oven, and the last to be the
// meal.
fn read_rows(dinner: Dinner, lines: [Str]) -> (List<Row>, List<OvenRow>) {
  var unread = dinner.steps(), rows = List<Row>(), oven_rows = List<OvenRow>(), days = 0
  for line in lines[..lines.size - 1] {
    if line.starts_with("(") {
      expect days_in(line) != days
      days = days_in(line)
      continue
    }

    (clock, some(words)) = line.trim_start().cut_text("  ") else panic("a row has two columns")
    start = dinner.minutes_before(clock, days)
    expect clock == dinner.clock(start)
    if words.contains("[ready at ") {
      oven_rows.push(OvenRow { start, words, steps_above: rows.size })
      continue
    }

    at = unread.find_where(step => words.starts_with("{step.name()}: ")) else panic("an extra row")
    step = unread.remove(at)
    end = start - step.minutes()
    brackets = "[{step.kind.needs} until {dinner.clock(end)}]"
    expect words == "{step.name()}: {step.sentence()} {brackets}{step.flags()}"
    rows.push(Row { step, start, end })
  }

  expect unread.is_empty() and days == 0
  expect lines[lines.size - 1].trim_start() == "{dinner.clock(0)}  Serve."
  (rows, oven_rows)
}

fn Row.cooks_in_oven(self) -> Bool { @step.kind.heat != "" }

// The words with which an oven row names this step's temperature.
fn Row.setting(self) -> Text {
  if @step.kind is :grill { "oven for {@step.name()}." } else { "oven to {@step.kind.heat}." }
}

// The model: looks back from each oven step at all of those before it.
fn expected_oven_rows(dinner: Dinner, rows: [Row]) -> List<OvenRow> {
  in_oven = rows.filter(row => row.step.kind.holds_oven())
  var expected = List<OvenRow>()
  for at, row in in_oven {
    if not row.cooks_in_oven() { continue }
    last_off = in_oven[..at].find_last_where(earlier => earlier.step.kind.leaves_oven_off())
    recent = in_oven[(last_off else -1) + 1..at].filter(earlier => earlier.end - row.start < 60)
    (verb, start, ready) = if recent.map(earlier => earlier.end).min() is some(last_end) {
      if in_oven[at - 1].setting() == row.setting() { continue }
      (if row.step.kind is :grill { "Set" } else { "Turn" }, last_end, last_end - dinner.change())
    } else {
      ("Heat", row.start + dinner.heat(), row.start)
    }

    words = "{verb} the {row.setting()} [ready at {dinner.clock(ready)}]"
    expected.push(OvenRow { start, words, steps_above: rows.count(other => other.start > start) })
  }

  expected
}

// Does just what the rows say, and expects the oven to be right for the whole of each step.
fn expect_oven_right(dinner: Dinner, rows: [Row], oven_rows: [OvenRow]) {
  for row in rows.filter(row => row.cooks_in_oven()) {
    last = oven_rows.last_where(task => task.start > row.end) else panic("the oven was never on")
    expect last.start >= row.start and last.words.contains(row.setting())
    heated = oven_rows.last_where(task => task.start > row.end and task.words.starts_with("Heat"))
    expect heated is some(task) and task.start - row.start >= dinner.heat()

    // From then until this step is over, no other has the oven off.
    for off in rows.filter(other => other != row and other.step.kind.leaves_oven_off()) {
      expect off.start <= row.end or (heated is some(again) and off.end >= again.start)
    }
  }
}

// No oven row comes from when a dish turns the oven off until it's no longer left there.
fn expect_oven_left_off(rows: [Row], oven_rows: [OvenRow]) {
  for at, row in rows {
    if row.cooks_in_oven() or not row.step.kind.leaves_oven_off() { continue }
    before = rows[..at].last_where(other => other.step.dish == row.step.dish)
    from = if row.step.kind is :leave_in { before?.end } else { none }
    expect not oven_rows.any(task => (from else row.start) >= task.start > row.end)
  }
}

// The first row's time may be the one at which the oven is heated for this step.
fn Row.needs_cook_at(self, dinner: Dinner) -> Int {
  if @cooks_in_oven() { @start + dinner.heat() } else { @start }
}

fn can_overlap(a: Written, b: Written) -> Bool {
  if a.dish == b.dish or (a.kind.takes_hands and b.kind.takes_hands) { return false }
  if a.kind.leaves_oven_off() and b.kind.holds_oven() { return false }
  if b.kind.leaves_oven_off() and a.kind.holds_oven() { return false }
  not a.needs_change_for(b)
}

// Returns the soonest that `later` can begin, if it has to wait for `row`.
fn soonest_after(dinner: Dinner, row: Row, later: Written) -> Int {
  row.end - dinner.wait(row.step, later)
}

fn expect_rules_kept(dinner: Dinner, rows: [Row]) {
  for at, row in rows {
    expect row.end >= 0
    for later in rows[at + 1..] {
      expect later.start
        <= if can_overlap(row.step, later.step) {
          row.start
        } else {
          soonest_after(dinner, row, later.step)
        }
    }
  }
}

// Returns a dish's rows from the last that cooks it, if it's served at once.
fn rows_with_no_wait(rows: [Row], dish: Int) -> List<Row> {
  own = rows.filter(row => row.step.dish == dish)
  if own.last()?.step.kind is not some(:serve_at_once) { return [] }
  cooked = own.find_last_where(row => row.has_heat() and row.step.length is :minutes(_) | :hours(_))
    else own.find_last_where(
      row => row.has_heat() and row.step.kind is not :turn_off | :off_and_chop
    )
    else own.find_last_where(row => row.has_heat())
  var first = cooked else own.size - 1
  while first > 0 and own[first].stays_off_after(own[first - 1]) { first -= 1 }
  copy own[first..]
}

fn Row.has_heat(self) -> Bool { @step.kind.holds_oven() or @step.kind is :fry | :boil }

fn Row.stays_off_after(self, before: Row) -> Bool {
  before.step.kind.leaves_oven_off() and @step.kind.leaves_oven_off() and not @cooks_in_oven()
}

// Such a dish waits only if another's last steps need the hands or the oven, or for an oven that it
// turned off to heat again.
fn expect_served_at_once(dinner: Dinner, rows: [Row]) {
  endings = [0, 1, 2, 3].map(dish => rows_with_no_wait(rows, dish))
  for ending in endings {
    for at, row in ending {
      if row.end == (ending.get(at + 1)?.start else 0) { continue }
      expect endings.any(others => others.any(other => holds_up(dinner, row, other)))
    }
  }
}

// Returns the rows that have no minute to spare, either back to the start or on to the meal.
fn rows_with_no_slack(dinner: Dinner, rows: [Row], start: Int) -> List<Row> {
  var after_start = List<Row>(), found = List<Row>()
  for row in rows {
    if row.needs_cook_at(dinner) == start
        or after_start.any(earlier => holds_up(dinner, earlier, row)) {
      after_start.push(row)
    }
  }

  for row in after_start.reversed() {
    if row.end == 0 or found.any(later => holds_up(dinner, row, later)) { found.push(row) }
  }

  found
}

fn holds_up(dinner: Dinner, a: Row, b: Row) -> Bool {
  soonest_after(dinner, a, b.step) == b.start and not can_overlap(a.step, b.step)
}

fn expect_right_order(written: Dinner) {
  text = wording.running_order(Plan.new(page.read(written.page())))
  dinner = written.as_read()
  lines = text.lines()
  blank = lines.find("") else panic("the head ends with a blank line")
  (rows, oven_rows) = read_rows(dinner, lines[blank + 1..])
  expect_rules_kept(dinner, rows)
  expect_oven_right(dinner, rows, oven_rows)
  expect_oven_left_off(rows, oven_rows)
  expect_served_at_once(dinner, rows)
  expect oven_rows == expected_oven_rows(dinner, rows)

  day = if lines[blank + 1].starts_with("(") { " {lines[blank + 1]}" } else { "" }
  first = max(rows[0].start, oven_rows.first()?.start else 0)
  start = "Start at {dinner.clock(first)}{day}"
  expect lines[0] == "Running order"
  expect lines[1].starts_with("No serving time") == (dinner.dial is :countdown)
  expect rows_with_no_slack(dinner, rows, first)
    .any(row => lines[blank - 1] == "{start}, forced by {row.step.name()}: {row.step.sentence()}")
}

test "the saved running order has what was written, and keeps the rules" (dinner: Dinner) {
  expect_right_order(dinner)
}

test "the running order is right around midnight or noon, on any clock" {
  expect_right_order(Dinner {
    dial: each(dinners.Dial.all),
    served_at: each(0, 1, 59, 60, 719, 720, 721, 780, 1439),
    first: Written { dish: 0, kind: :rest, length: :hours(24) },
    others: [
      Written { dish: 0, kind: :bake_gas, length: :hours(1) },
      Written { dish: 1, kind: :grill, length: :missing },
    ],
  })
}

test "the running order is right for several dishes that are served at once" (
  dinner: Dinner,
  count: dinners.DishNumber,
  length: dinners.Length,
) {
  endings = List.filled_by(count + 1, dish => Written { dish, kind: :serve_at_once, length })
  expect_right_order(Dinner { ..dinner, others: dinner.others.first_items(8) + endings })
}

test "the running order is right for a dish that's left in the oven once it's off" (
  dinner: Dinner,
  lengths: (dinners.Length, dinners.Length),
  is_served_at_once: Bool,
) {
  dish = dinner.first.dish
  var ending: List<Written> = [
    Written {
      dish,
      kind: each(dinners.Kind.turn_off, :off_and_chop, :bake_and_off),
      length: lengths.0,
    },
    Written { dish, kind: :leave_in, length: lengths.1 },
  ]

  if is_served_at_once {
    ending.push(Written {
      dish: each(dish, (dish + 1) % 4),
      kind: :serve_at_once,
      length: lengths.1,
    })
  }

  expect_right_order(Dinner { ..dinner, others: dinner.others.first_items(9) + ending })
}
