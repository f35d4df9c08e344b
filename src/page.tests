import unicode
import ./jobs { burner, hands, oven, unstated_oven }
import ./kitchen { OvenTimes }
import ./off_spells { jobs_for }
import ./running_orders { lines_for, step_rows_for }

// Returns the dishes as "Name=step|step".
fn outline(text: Str) -> List<Text> {
  read(text).dishes.map(dish => "{dish.name}={dish.steps.map(step => step.text).join("|")}")
}

test "a page has a serving time, dishes and steps" {
  text = "Dinner at 19:00\nPie\nChop for five minutes. Bake for an hour at 180.\n\nPeas\nBoil 3 min"
  page = read(text)
  expect page.serving?.minute == 19 * 60
  expect page.dishes.map(dish => dish.name) == ["Pie", "Peas"]
  expect jobs_for(page.dishes[0].steps) == [hands(5), oven(60, 180)]
  expect jobs_for(page.dishes[1].steps) == [burner(3)]
  expect page.dishes[0].steps[1].time_span?.of(text) == "an hour"
}

test "the page may have a heading above its serving time" {
  text = "Sunday dinner\nServe at 6:30 p.m.\nPie\nChop."
  expect read(text).serving?.minute == 18 * 60 + 30 and outline(text) == ["Pie=Chop."]
  expect outline("Salad\nServe at room temperature.") == ["Salad=Serve at room temperature."]
}

test "a title follows a blank line, or starts with #" {
  expect outline("Roast chicken\n\nCarve.\n\nTen-minute noodles\nSlurp\n# Rice\nBoil")
    == ["Roast chicken=Carve.", "Ten-minute noodles=Slurp", "Rice=Boil"]
  expect outline("Rice: boil for 12 minutes.\r\n\r\nPeas:\r\nShell\r\n")
    == ["Rice=boil for 12 minutes.", "Peas=Shell"]
}

test "a step after a blank line stays in its dish" {
  step = each(
    "Season.",
    "roast for an hour",
    "Spatchcock for ten minutes first",
    "boil 5 minutes more",
    "20 minutes at 180",
    "Uncover for the final 5 minutes",
    "Uncover for the last 5 minutes",
    "Step 2: carve",
    "Meanwhile: chop",
  )

  expect outline("Hen\nPluck.\n\n{step}") == ["Hen=Pluck.|{step}"]
}

test "a line of Unicode spaces is blank" {
  expect outline("A\nChop\u{a0}\n\u{2028}\nB") == ["A=Chop", "B="]
}

test "a list's bullets aren't steps" {
  expect outline("Tea\n\n1. Boil\n2) Pour\n- Wait\n-\n1.5 cups") == ["Tea=Boil|Pour|Wait|1.5 cups"]
}

test "a temperature that's wrapped onto a new line isn't dropped as a bullet" {
  expect outline("Pie\nBake for an hour at\n180. Rest.") == ["Pie=Bake for an hour at|180.|Rest."]
  expect outline("Pie\n99. Chop\n100. Fry") == ["Pie=Chop|100.|Fry"]
}

test "steps before any title are a dish too" {
  expect outline("Dinner at 7. Chop.\nFry") == ["First dish=Chop.|Fry"]
  expect read("Chop.\nServe at 7").serving is none
}

test "a step with no time is flagged, and gets one minute" {
  steps = read("Season. Boil for a few minutes. Chop for a minute.").dishes[0].steps
  expect steps.map(step => step.flags()) == [[:no_time], [:no_time], []]
  expect jobs_for(steps) == [hands(1), burner(1), hands(1)]
}

test "one dish's temperature isn't another's" {
  steps = read("A\nBake for 5 minutes at 180.\n\nB\nBake for 5 minutes.").dishes[1].steps
  expect jobs_for(steps) == [unstated_oven(5)] and steps[0].flags() == [:no_temperature]
}

// Every word on the page has to be in the serving time, an oven's time, a title or a step, once and
// in order. Only a bullet, or a label on a line of its own, is left out.
fn expect_nothing_lost(text: Str) {
  page = read(text)
  var spans = List<Span>()
  if page.serving_span is some(span) { spans.push(span) }
  for dish in page.dishes {
    if dish.title_span is some(span) { spans.push(span) }
    for step in dish.steps {
      expect step.text == text[step.span.start..step.span.end]
      expect find_times(words.split(step.text)).size <= 1
      spans.push(step.span)
    }
  }

  for span in page.oven.spans {
    spans.insert(spans.count(other => other.start < span.start), span)
  }

  spans.push(Span { start: text.size, end: text.size })
  var end = 0
  for span in spans {
    expect end <= span.start
    for line in text[end..span.start].split('\n') {
      between = unicode.trim(line)
      expect between.is_empty()
        or between is "-" | "*" | "•"
        or between.trim_suffix(":").trim() == "To serve"
        or (between.size <= 3 and between.trim_chars(ascii_set("0123456789")) is "." | ")")
    }

    end = span.end
  }
}

const pieces: List<Text> = [
  "\n", "\n\n", " ", ".", ". ", ", ", "; ", ": ", "#", "- ", "1. ", "Dinner at 7 ", "Pie ", "chop ",
  "bake ", "for ", "5 ", "an ", "minutes ", "hour ", "and ", "then ", "a ", "half ", "at 180", "é",
  "every ", "per ", "side ", "to ", "few ", "overnight ", "½", "(", ")", "\r", "\t", "between ",
  "now ", "leave ", "or up to ", "and up to ", "the final ", "up to ", "preferably ", "180. ",
  "the first ", "lowering ", "before ", "about ", "or two ", "each ", "gas ", "/", "9 minutes ",
  "To serve", "until ", "the heat ", "turn ", "oven ", "down ", "if ", ", or ", " (", "more ",
  "The oven takes ", "5 minutes to heat",
]

test "no word is lost from a page of cooking words" (choices: List<u8>) {
  expect_nothing_lost(choices.map(choice => pieces[choice % pieces.size]).join(""))
}

test "no word is lost from any text" (text: Text) { expect_nothing_lost(text) }

type Opening = boil | fry | put | bake | add | pour
type Hour = Int where 1 <= it <= 12
type Minute = Int where 0 <= it < 60

// Figures that could be on a clock.
type Figures { hour: Hour, minute: Minute }

fn Figures.joined_by(self, mark: Str) -> Text { "{@hour}{mark}{@minute.zero_pad(2)}" }

test "a step is the same at the top of the page as under a title" (
  verb: Opening,
  figures: Figures,
) {
  step = each(
    "{verb.name} {figures.joined_by(".")} litres of stock.",
    "First, {verb.name} the beans ({figures.joined_by(".")} kg) for dinner.",
    "Put the oven on at {figures.hour}.",
    "Now bake for {figures.joined_by(":")} at 180.",
    "Simmer until {figures.hour}pm.",
  )

  expect outline(step) == outline("# First dish\n{step}") and read(step).serving is none
}

test "a serving time at the top of the page is never a step" (figures: Figures) {
  lead = each("", "Dinner ", "Guests at ", "Ready by ", "Sit down at ", "Roast dinner, ", "Sunday ")
  line = "{lead}{figures.joined_by(each(".", ":"))}{each("", ".", " pm", " sharp", " tonight")}"
  expect outline(line).is_empty()
  expect read(line).serving.map(time => time.minute % 720)
    == figures.hour % 12 * 60 + figures.minute
}

// Sentences that end in a number.
table Ending | words: Str {
  gas_mark   | "Bake for an hour at gas mark"
  degrees    | "Dry for 2 hours at"
  lowered    | "Turn the oven down to"
  pieces     | "Divide the dough into"
  portions   | "This serves"
}

type Number = Int where 2 <= it <= 250
type Numbered { ending: Ending, number: Number }
type Width = Int where 1 <= it <= 40

fn wrapped(text: Str, width: Width) -> Text {
  var lines = List<Text>()
  for word in text.words() {
    if edit lines.last() is some(line) and line.size + word.size < width {
      line.add(" {word}")
    } else {
      lines.push(word)
    }
  }

  lines.join("\n")
}

fn words_planned(recipe: Str) -> Text {
  read("# Dish\n{recipe}").dishes[0].steps.map(step => step.text).join(" ")
}

test "every word of a recipe is planned, wherever its lines are wrapped" (
  sentences: List<Numbered>,
  width: Width,
) {
  recipe = sentences.map(sentence => "{sentence.ending.words} {sentence.number}.").join(" ")
  expect words_planned(wrapped(recipe, width)) == recipe
}

test "a numbered list keeps its own numbers apart from its items'" (items: List<Number>) {
  item = each("Chop the\nonions", "Rest.", "Bake at gas mark\n4.")
  list = items.map(number => "{number % 100}. {item}\n").join("")
  expect words_planned("2 eggs\n1. Whisk\n{list}")
    == "2 eggs Whisk{" {item.replace("\n", " ")}".repeat(items.size)}"
}

test "a heading below an empty bullet is still the serving time's" {
  text = "-\n\nSunday\nDinner at 7"
  expect read(text).serving_span?.of(text) == "Sunday\nDinner at 7"
}

// Lines that look like titles, having no period and no time.
table Unfinished | words: Str {
  until          | "Simmer until thick"
  unknown_verb   | "Muddle UNTIL fragrant"
  degrees        | "Bake at 180"
  scale          | "Potatoes in at about 400°F"
  gas            | "Roast at gas mark four"
  before_colon   | "Bake until golden: watch the edges"
}

type Stage = serve | finish | assemble
type Case = sentence | lower | upper
type Label { stage: Stage, case: Case }

fn Label.words(self) -> Text {
  words = "To {@stage.name}"
  match @case {
    :sentence => words
    :lower => words.lower_ascii()
    :upper => words.upper_ascii()
  }
}

table Colon  | words: Str {
  plain      | ": "
  tight      | ":"
  spaced     | " : "
  then_after | ": and then "
}

table Title | words: Str            | dish: Str {
  roast     | "Roast chicken"       | "Roast chicken"
  fry       | "Stir fry"            | "Stir fry"
  toad      | "Toad in the hole"    | "Toad in the hole"
  place     | "Tea at the Ritz"     | "Tea at the Ritz"
  number    | "Chicken 65"          | "Chicken 65"
  share     | "To share:"           | "To share"
  side      | "To serve with rice"  | "To serve with rice"
  hash      | "# Bake until golden" | "Bake until golden"
  hashed    | "# To serve"          | "To serve"
}

// What can follow a blank line.
type Paragraph =
  | step(Unfinished)
  | label_above(Label, has_colon: Bool)
  | label_before(Label, Colon)
  | title_above(Title)
  | title_before(Unfinished)

test "each step stays in its dish, in order, until there's a new title" (
  paragraphs: List<Paragraph>,
) {
  var text = "Pie\nChop.", expected: List<Text> = ["Pie=Chop."]
  for paragraph in paragraphs {
    (written, title, step): (Text, Text?, Text) = match paragraph {
      :step(line) => (line.words, none, line.words)
      :label_above(label, has_colon) => {
        ("{label.words()}{if has_colon { ":" } else { "" }}\nGlaze well", none, "Glaze well")
      }
      :label_before(label, colon) => {
        line = "{label.words()}{colon.words}slice thinly"
        (line, none, line)
      }
      :title_above(name) => ("{name.words}\nWash", name.dish, "Wash")
      :title_before(line) => ("Rice: {line.words}", "Rice", line.words)
    }

    text.add("\n\n{written}")
    if title is some(name) {
      expected.push("{name}={step}")
    } else {
      expected[expected.size - 1].add("|{step}")
    }
  }

  expect outline(text) == expected
}

test "a label with no dish above it is a title" (label: Label) {
  expect outline("Dinner at 7\n\n{label.words()}{each("\n", ":\n", ": ")}Slice.")
    == ["{label.words()}=Slice."]
}

// Few enough that brackets, choices and limits often meet in one sentence.
const aside_pieces: List<Text> = [
  "5 minutes ", "9 minutes ", "a few hours ", "if ", ", ", ", or ", "; ", "(", ") ", "and ",
  "then ", "bake ", "drain ", "for ", "up to ", "ideally ", "more ", "later ", "until ", "every ",
  "cold ", "lowering the heat ", "in oil ", ". ",
]

test "no word or time is lost among asides" (choices: List<u8>) {
  asides = choices.map(choice => aside_pieces[choice % aside_pieces.size]).join("")
  expect_nothing_lost("# Pie\nBake for 7 minutes {asides}")
}

test "my oven's times are read in any case, and aren't steps" (times: OvenTimes) {
  unit = each("minutes", "minute", "MINUTES")
  heat = "The oven takes {times.heat} {unit} to heat"
  change = "the OVEN takes {times.change} {unit} to Change"
  both = each(
    "{heat}.\n{change}",
    "\n{change}.\n\n{heat}\n",
    "{heat}. {change}.",
    "- {heat}\n2. {change}",
  )
  text = "{each("", "Dinner at 7\n", "Dinner at 7. ", "Sunday\nDinner at 7\n\n")}{both}\nPie\nChop."
  expect read(text).oven.times == times and outline(text) == ["Pie=Chop."]
}

test "if I give my oven's time to heat twice, the last counts, and its time to change stays" {
  text = "The oven takes 20 minutes to heat.\nThe oven takes 5 minutes to heat."
  expect read(text).oven.times == OvenTimes { heat: 5, change: 10 } and outline(text).is_empty()
}

test "my oven's time can be among steps that have no title" {
  gap = each(" ", "\n", "\n\n")
  text = "Dinner at 7\nChop.{gap}The oven takes 5 minutes to change.{gap}Fry.\n\nPie\nStir."
  expect read(text).oven.times.change == 5
    and outline(text) == ["First dish=Chop.|Fry.", "Pie=Stir."]
}

test "a sentence about my oven is a step if its number or wording is off" {
  line = each(
    "The oven takes {each("61", "-5", "+5", "2.5", "5-10", "five", "99999999999999999999")} minutes to heat.",
    "The oven takes 20 {each("mins", "seconds")} to heat.",
    "The oven takes 20 minutes to {each("heat up.", "cool.", "heat!")}",
    "My oven takes 20 minutes to heat.",
  )

  text = "Dinner at 7\n{line}"
  expect read(text).oven == OwnOven {} and outline(text) == ["First dish={line}"]
}

test "my oven's time is a step if it's below a title or above the serving time" {
  line = "The oven takes 20 minutes to heat."
  (text, dishes): (Text, List<Text>) = each(
    ("Dinner at 7\nPie\n{line}", ["Pie={line}"]),
    ("Dinner at 7\nPie: {line}", ["Pie={line}"]),
    ("Chop.\n\nPie\nStir.\n\n{line}", ["First dish=Chop.", "Pie=Stir.|{line}"]),
    ("{line}\nDinner at 7", ["First dish={line}|Dinner at 7"]),
    ("Sunday\n{line}\nDinner at 7", ["Sunday={line}|Dinner at 7"]),
  )

  expect read(text).oven == OwnOven {} and outline(text) == dishes
}

test "with an oven's time above the serving time, those below it don't count either" {
  change = "The oven takes 5 minutes to change."
  text = "The oven takes 20 minutes to heat\nDinner at 7\n{change}"
  expect read(text).serving?.minute == 19 * 60 and read(text).oven == OwnOven {}
  expect outline(text) == ["First dish={change}"]
}

test "a line with the food's temperature starts no dish" {
  expect read("Pie\nBake at 180.\n\nCheck it is at 75C\nSlice.").dishes.map(dish => dish.steps.size)
    == [3]
}

test "a line with a temperature just after \"check\" starts no dish" {
  expect outline("Pie\nBake.\n\nLook at the oven – check 180")
    == ["Pie=Bake.|Look at the oven – check 180"]
}

test "a time after \"at\" isn't taken for the serving time" {
  page = read("{each("Check at 10 minutes", "Serve at 10 minutes past")}.")
  expect page.serving is none and page.dishes[0].steps[0].flags() == [:no_time]
}

test "a small number that's wrapped onto a new line stays in the plan" {
  (first, number) = each(("Bake for an hour at gas mark", "4."), ("Dry for 2 hours at", "90."))
  expect step_rows_for("{first}\n{number} Cool for 5 minutes.")
    .any(row => row.contains("  {number} ["))
}

test "finishing and serving a dish come after its other steps" {
  pie = "Pie\nBake at 180 for 40 minutes.\n\nTo finish:\nGlaze for 2 minutes."
  expect step_rows_for("{pie}\n\nTo serve: slice for 3 minutes.") == [
    "6:15pm  Pie: Bake at 180 for 40 minutes. [oven 180°C until 6:55pm]",
    "6:55pm  Pie: Glaze for 2 minutes. [hands until 6:57pm]",
    "6:57pm  Pie: To serve: slice for 3 minutes. [hands until 7:00pm]",
  ]
}

test "a step with no period is planned, or else named as a title with no steps" {
  pie = "Pie\nChop for 5 minutes.\n\nBake at 180 until golden\nRest for 10 minutes."
  expect lines_for("Dinner at 7\n\n{pie}\n\nSeason well") == [
    "Running order",
    "Start at 6:34pm, forced by Pie: Rest for 10 minutes.",
    "\"Season well\" is a title with no steps.",
    "",
    "6:34pm  Heat the oven to 180°C. [ready at 6:49pm]",
    "6:44pm  Pie: Chop for 5 minutes. [hands until 6:49pm]",
    "6:49pm  Pie: Bake at 180 until golden [oven 180°C until 6:50pm] ? no time found",
    "6:50pm  Pie: Rest for 10 minutes. [waiting until 7:00pm]",
    "7:00pm  Serve.",
  ]
}
