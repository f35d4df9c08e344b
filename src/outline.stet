// Finds where things are on the page: the serving time, the oven's times, the titles and the steps.
import ./food_temperature { has_oven_or_checked_temperature }
import ./own_oven { OwnOven }
import ./sentences { Span, trimmed }
import ./serving { ServingTime }
import ./times { find_phrases, find_times }
import ./verbs { verbs_up_to }
import ./words

pub data DishOutline { name: Text, title_span: Span?, steps: List<Span> = [] }

pub data Outline {
  serving: ServingTime?,
  serving_span: Span?,
  oven: OwnOven,
  dishes: List<DishOutline>,
}

pub fn find_outline(text: Str) -> Outline {
  var reader = OutlineReader { text }
  reader.read_top()

  // Above the serving time, the oven's sentences are lines like any others. That only shows once
  // the serving time is found, and then the page is taken to give no times for the oven.
  if reader.has_oven_above_serving() {
    reader = OutlineReader { text, oven: none }
    reader.read_top()
  }

  while reader.next_line() is some(line) { reader.read_line(line) }
  OutlineReader { serving, serving_span, oven, dishes, .. } = take reader
  Outline { serving, serving_span, oven: oven else OwnOven {}, dishes }
}

type OutlineReader {
  text: Str,
  next_line_start: Size = 0,
  starts_paragraph: Bool = true,
  bullets: BulletReader = BulletReader {},
  serving: ServingTime? = none,
  serving_span: Span? = none,
  // This is none if the oven's sentences don't count on this page.
  oven: OwnOven? = OwnOven {},
  dishes: List<DishOutline> = [],
}

// Returns the next line that isn't blank.
fn OutlineReader.next_line(edit self) -> Span? {
  while @next_line_start < @text.size {
    start = @next_line_start
    end = start + @text[start..].find_or_end('\n')
    @next_line_start = end + 1
    if trimmed(@text, start, end) is some(line) { return line }
    @starts_paragraph = true
  }

  none
}

// Reads as far as the serving time's line, or else the first step's, since it can't come after
// that.
fn OutlineReader.read_top(edit self) {
  while @dishes.all(dish => dish.steps.is_empty()) {
    line = @next_line() else return
    first = sentences.sentences(@text, line)[0]
    if @read_serving_time(first) {
      if trimmed(@text, first.end, line.end) is some(rest) { @read_line(rest) }
      return
    }

    @read_line(line)
  }
}

// Returns false if the sentence isn't about serving.
fn OutlineReader.read_serving_time(edit self, sentence: Span) -> Bool {
  all = words.split(sentence.of(@text))
  if not serving.is_about_serving(all, is_first_line: @dishes.is_empty()) { return false }

  // A title above the serving time is the page's heading, such as "Sunday lunch".
  top = @dishes.filter_map(dish => dish.title_span).first()?.start else sentence.start
  @dishes.clear()
  @serving = serving.read(all)
  @serving_span = Span { start: top, end: sentence.end }
  @starts_paragraph = true
  true
}

fn OutlineReader.has_oven_above_serving(self) -> Bool {
  @oven?.spans.first() is some(first) and @serving_span is some(span) and first.start < span.start
}

// A line may have the oven's times, then a title or a label, then a bullet, and then steps. Each
// `after_` method reads its part, and returns the rest of the line, or none if that's blank.
fn OutlineReader.read_line(edit self, whole: Span) {
  var line = @after_oven_times(whole) else return
  var label: Span? = none
  if @starts_paragraph { @bullets.last_word = none }
  if replace(edit @starts_paragraph, false) or line.of(@text).starts_with("#") {
    if not @dishes.is_empty() { label = label_in(@text, line) }
    if label is none { line = @after_title(line) else return }
  }

  if @dishes.is_empty() {
    @dishes.push(DishOutline { name: "First dish", title_span: none })
  }

  line = @after_bullet(line) else return
  for span in steps_in_line(@text, line, label) {
    if not @read_oven_time(span) { @dishes[@dishes.size - 1].steps.push(span) }
  }
}

// The oven's times that begin a line are read first, so that they're no title and start no dish.
fn OutlineReader.after_oven_times(edit self, line: Span) -> Span? {
  if @oven is none or @has_title() { return line }
  unbulleted = trimmed(@text, line.start + bullet_size(line.of(@text)), line.end) else return line
  var rest = line.start
  for sentence in sentences.sentences(@text, unbulleted) {
    if not @read_oven_time(sentence) { break }
    rest = sentence.end
  }

  trimmed(@text, rest, line.end)
}

// Returns false if these words aren't one of the oven's times, or don't count here.
fn OutlineReader.read_oven_time(edit self, span: Span) -> Bool {
  if @has_title() { return false }
  edit oven = @oven else return false
  oven.read(@text, span)
}

// Only the first dish can lack one.
fn OutlineReader.has_title(self) -> Bool { @dishes.last()?.title_span is not none }

fn OutlineReader.after_title(edit self, line: Span) -> Span? {
  title = title_in(@text, line) else return line
  name = title.of(@text).trim_chars(ascii_set("#: \t"))
  @dishes.push(DishOutline { name, title_span: title })
  @bullets = BulletReader {}
  trimmed(@text, title.end, line.end)
}

fn OutlineReader.after_bullet(edit self, line: Span) -> Span? {
  trimmed(@text, line.start + @bullets.read(line.of(@text)), line.end)
}

// Finds a label such as "To serve:", which carries on the dish above.
fn label_in(text: Str, line: Span) -> Span? {
  (label, rest) = line.of(text).cut(':')
  if label.lower_ascii().words().list() is not ["to", "serve" | "finish" | "assemble"] {
    return none
  }

  if rest is none { line } else { Span { start: line.start, end: line.start + label.size + 1 } }
}

// A label is no step by itself, but stays in the words of the one after it.
fn steps_in_line(text: Str, line: Span, label: Span?) -> List<Span> {
  jobs = trimmed(text, label?.end else line.start, line.end) else return []
  var steps = sentences.passages(text, jobs).flat_map(passage => sentences.steps(text, passage))
  steps[0] = Span { start: line.start, end: steps[0].end }
  steps
}

// A title is the whole line, or the part before a colon, as in "Rice: boil for 12 minutes."
fn title_in(text: Str, line: Span) -> Span? {
  written = line.of(text)
  if written.starts_with("#") { return line }
  if bullet_size(written) > 0 { return none }

  if written.cut_text(": ") is (label, some(_)) {
    is_step_label = label.bytes.any(byte => byte.is_digit())
      or label.lower_ascii()[..] is "meanwhile" | "then" | "next" | "finally" | "note" | "tip"
    if is_step_label or not is_title(label) { return none }
    return Span { start: line.start, end: line.start + label.size + 1 }
  }

  if is_title(written) { line } else { none }
}

// "Roast chicken" and "Ten-minute noodles" are titles. "Roast it.", "Roast until brown", "Roast at
// 200", "Check it's at 75C" and "Roast for an hour" aren't.
fn is_title(written: Str) -> Bool {
  all = words.split(written)
  if all.any(word => word.text is "." | "!" | "?" | "until") { return false }

  if words.has_any(all, ["at"]) and has_oven_or_checked_temperature(all) { return false }

  time = (find_times(all).first() else find_phrases(all).first()) else return true
  words.text_at(all, time.first - 1) != "for"
    and verbs_up_to(all[..time.first], time.first).is_empty()
    and time.end < all.size
    and words.text_at(all, time.end) is not "at" | "in" | "on"
}

// Returns the size of a list's "-" or "1." at the start of a line, or 0 if there's none. A number
// of three digits is more likely a temperature that was wrapped onto a new line.
fn bullet_size(line: Str) -> Size {
  (first, _) = line.cut(' ')
  digits = first.strip_suffix(".") else first.strip_suffix(")") else ""
  is_number = digits.size <= 2 and digits.parse_digits(10) is not none
  if is_number or first is "-" | "*" | "•" { first.size } else { 0 }
}

// Tells a list's number from one that was wrapped onto a new line. `last_word` ends the line above,
// if that broke off without punctuation.
type BulletReader { last_word: Text? = none, is_in_numbered_list: Bool = false }

// Returns the size of the bullet that begins a dish's next line of steps.
fn BulletReader.read(edit self, line: Str) -> Size {
  size = bullet_size(line)
  is_number = size > 0 and line[0].is_digit()
  is_expected = @is_in_numbered_list or line[..size] is "1." | "1)"
  is_wrapped = is_number
    and @last_word is some(word)
    and (word[..] is "at" | "to" | "gas" | "mark" or not is_expected)

  if is_number and not is_wrapped { @is_in_numbered_list = true }
  @last_word = if words.split(line).last() is some(word) and not words.is_punctuation(word) {
    word.text
  } else {
    none
  }

  if is_wrapped { 0 } else { size }
}
