// Reads the cook's page: a serving time and her oven's times at the top, and then each dish's title
// and steps.
import ./food_temperature { has_oven_or_checked_temperature }
import ./kitchen { Minutes, Needs }
import ./needs { NeedsReader }
import ./oven_off
import ./own_oven { OwnOven }
import ./sentences { Span, trimmed }
import ./serving { ServingTime }
import ./times { find_phrases, find_times }
import ./verbs { verbs_up_to }
import ./words { Word }

pub table Flag   | message: Str {
  no_time        | "no time found"
  no_temperature | "no single oven temperature"
}

// `span` is where the step is on the page, and `time_span` is where its time is. A step is
// skipped if it only heats the oven. One that only turns something off has no time, and cooks
// nothing.
pub type Step {
  pub readonly text: Text,
  pub readonly span: Span,
  pub readonly time_span: Span?,
  pub readonly minutes: Minutes,
  pub readonly needs: Needs,
  pub readonly says_serve_at_once: Bool,
  pub readonly is_skipped: Bool,
  pub readonly only_turns_off: Bool,
}
  // A step gets the minutes that are read in its own words, or one if there are none.
  claim (@time_span is none) == (minutes_in(@text) is none)
  claim @minutes == (minutes_in(@text) else 1)
  // The cook is never told to skip a step that has a time, or that holds anything.
  claim if @is_skipped { @time_span is none and @needs == Needs {} }
  claim if @only_turns_off { @time_span is none }

// The time that a step's words give, if they give one that a plan can use.
pub fn minutes_in(text: Str) -> Minutes? { find_times(words.split(text)).first()?.minutes }

pub data Dish { name: Text, title_span: Span?, steps: List<Step> = [] }

pub data Page {
  serving: ServingTime? = none,
  serving_span: Span? = none,
  oven: OwnOven = OwnOven {},
  dishes: List<Dish> = [],
}

pub fn Step.flags(self) -> List<Flag> {
  claim result.has(:no_time) == (@time_span is none)
  claim result.has(:no_time) == (minutes_in(@text) is none)
  claim result.has(:no_temperature) == (@needs.oven is :on(:unstated) | :on_then_off(:unstated))

  var flags = List<Flag>()
  if @time_span is none { flags.push(:no_time) }
  if @needs.oven.temperature() is some(:unstated) { flags.push(:no_temperature) }
  flags
}

pub fn read(text: Str) -> Page {
  page = read_lines(text, reads_oven: true)

  // Above the serving time, the oven's sentences are steps like any others.
  is_misplaced = page.oven.spans.first() is some(first)
    and page.serving_span is some(serving_span)
    and first.start < serving_span.start
  if is_misplaced { read_lines(text, reads_oven: false) } else { page }
}

fn read_lines(text: Str, reads_oven: Bool) -> Page {
  var page = Page {}, needs_reader = NeedsReader.new(), starts_paragraph = true, line_start = 0
  var bullets = BulletReader {}
  for written in text.split('\n') {
    start = line_start
    line_start += written.size + 1
    var line = trimmed(text, start, start + written.size) else {
      starts_paragraph = true
      continue
    }

    if page.serving_span is none and page.dishes.all(dish => dish.steps.is_empty()) {
      first = sentences.sentences(text, line)[0]
      sentence = words.split(first.of(text))
      if serving.is_about_serving(sentence, is_first_line: page.dishes.is_empty()) {
        // A title above the serving time is the page's heading, such as "Sunday lunch".
        top = page.dishes.filter_map(dish => dish.title_span).first()?.start else first.start
        page = Page {
          serving: serving.read(sentence),
          serving_span: Span { start: top, end: first.end },
          oven: page.oven,
        }

        starts_paragraph = true
        line = trimmed(text, first.end, line.end) else continue
      }
    }

    if reads_oven and page.has_no_title() {
      line = after_oven_times(text, line, edit page.oven) else continue
    }

    if starts_paragraph { bullets.last_word = none }
    may_be_title = replace(edit starts_paragraph, false) or line.of(text).starts_with("#")
    label = if may_be_title and not page.dishes.is_empty() { label_in(text, line) } else { none }
    if may_be_title and label is none and title_in(text, line) is some(title) {
      name = title.of(text).trim_chars(ascii_set("#: \t"))
      page.dishes.push(Dish { name, title_span: title })
      (needs_reader, bullets) = (NeedsReader.new(), BulletReader {})
      line = trimmed(text, title.end, line.end) else continue
    }

    if page.dishes.is_empty() {
      page.dishes.push(Dish { name: "First dish", title_span: none })
    }

    line = trimmed(text, line.start + bullets.read(line.of(text)), line.end) else continue
    for span in steps_in_line(text, line, label) {
      if reads_oven and page.has_no_title() and page.oven.read(text, span) { continue }
      page.dishes[page.dishes.size - 1].steps.push(read_step(text, span, edit needs_reader))
    }
  }

  page
}

// Only the first dish can lack one.
fn Page.has_no_title(self) -> Bool { @dishes.last()?.title_span is none }

// Reads any of the oven's times that begin the line, so that they're no title and start no dish.
// Returns the rest of the line, or none if that's blank.
fn after_oven_times(text: Str, line: Span, edit oven: OwnOven) -> Span? {
  unbulleted = trimmed(text, line.start + bullet_size(line.of(text)), line.end) else return line
  var rest = line.start
  for sentence in sentences.sentences(text, unbulleted) {
    if not oven.read(text, sentence) { break }
    rest = sentence.end
  }

  trimmed(text, rest, line.end)
}

// Finds a label such as "To serve:", which carries on the dish above.
fn label_in(text: Str, line: Span) -> Span? {
  (label, rest) = line.of(text).cut(':')
  if label.lower_ascii().words().list() is not ["to", "serve" | "finish" | "assemble"] {
    return none
  }

  if rest is none { line } else { Span { start: line.start, end: line.start + label.size + 1 } }
}

// A label is no step by itself, but stays in the words of the one after it.
fn steps_in_line(text: Str, line: Span, label: Span?) -> List<Span> {
  jobs = trimmed(text, label?.end else line.start, line.end) else return []
  var steps = sentences.passages(text, jobs).flat_map(passage => sentences.steps(text, passage))
  steps[0] = Span { start: line.start, end: steps[0].end }
  steps
}

// A title is the whole line, or the part before a colon, as in "Rice: boil for 12 minutes."
fn title_in(text: Str, line: Span) -> Span? {
  written = line.of(text)
  if written.starts_with("#") { return line }
  if bullet_size(written) > 0 { return none }

  if written.cut_text(": ") is (label, some(_)) {
    is_step_label = label.bytes.any(byte => byte.is_digit())
      or label.lower_ascii()[..] is "meanwhile" | "then" | "next" | "finally" | "note" | "tip"
    if is_step_label or not is_title(label) { return none }
    return Span { start: line.start, end: line.start + label.size + 1 }
  }

  if is_title(written) { line } else { none }
}

// "Roast chicken" and "Ten-minute noodles" are titles. "Roast it.", "Roast until brown", "Roast at
// 200", "Check it's at 75C" and "Roast for an hour" aren't.
fn is_title(written: Str) -> Bool {
  all = words.split(written)
  if all.any(word => word.text is "." | "!" | "?" | "until") { return false }

  if words.has_any(all, ["at"]) and has_oven_or_checked_temperature(all) { return false }

  time = (find_times(all).first() else find_phrases(all).first()) else return true
  words.text_at(all, time.first - 1) != "for"
    and verbs_up_to(all[..time.first], time.first).is_empty()
    and time.end < all.size
    and words.text_at(all, time.end) is not "at" | "in" | "on"
}

// Returns the size of a list's "-" or "1." at the start of a line, or 0 if there's none. A number
// of three digits is more likely a temperature that was wrapped onto a new line.
fn bullet_size(line: Str) -> Size {
  (first, _) = line.cut(' ')
  digits = first.strip_suffix(".") else first.strip_suffix(")") else ""
  is_number = digits.size <= 2 and digits.parse_digits(10) is not none
  if is_number or first is "-" | "*" | "•" { first.size } else { 0 }
}

// Tells a list's number from one that was wrapped onto a new line. `last_word` ends the line above,
// if that broke off without punctuation.
type BulletReader { last_word: Text? = none, is_in_numbered_list: Bool = false }

// Returns the size of the bullet that begins a dish's next line of steps.
fn BulletReader.read(edit self, line: Str) -> Size {
  size = bullet_size(line)
  is_number = size > 0 and line[0].is_digit()
  is_expected = @is_in_numbered_list or line[..size] is "1." | "1)"
  is_wrapped = is_number
    and @last_word is some(word)
    and (word[..] is "at" | "to" | "gas" | "mark" or not is_expected)

  if is_number and not is_wrapped { @is_in_numbered_list = true }
  @last_word = if words.split(line).last() is some(word) and not words.is_punctuation(word) {
    word.text
  } else {
    none
  }

  if is_wrapped { 0 } else { size }
}

// A step with no time still gets a minute, so that it takes its turn for the hands or the oven.
fn read_step(text: Str, span: Span, edit needs_reader: NeedsReader) -> Step {
  written = span.of(text)
  all = words.split(written)
  phrase = find_times(all).first()
  needs = needs_reader.read(all, phrase)
  time_span = if phrase is some(time) and time.minutes is not none {
    Span { start: span.start + all[time.first].start, end: span.start + all[time.end - 1].end }
  } else {
    none
  }

  Step {
    text: written,
    span,
    time_span,
    minutes: phrase?.minutes else 1,
    needs: needs else Needs {},
    says_serve_at_once: has_at_once_phrase(all),
    is_skipped: needs is none,
    only_turns_off: time_span is none and needs is not none and oven_off.only_turns_off(all),
  }
}

fn has_at_once_phrase(all: [Word]) -> Bool {
  for at, word in all {
    match (word.text[..], words.text_at(all, at + 1), words.text_at(all, at + 2)) {
      ("serve", "at", "once") | ("serve", "immediately", _) => return true
      ("serve", "straight" | "right", "away") => return true
      else => {}
    }
  }

  false
}
