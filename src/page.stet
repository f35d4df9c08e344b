// Reads the cook's page: a serving time and her oven's times at the top, and then each dish's title
// and steps. src/outline.stet finds where those are, and here each step gets its time and needs.
import ./kitchen { Minutes, Needs }
import ./needs { NeedsReader }
import ./outline { DishOutline, Outline, find_outline }
import ./oven_off
import ./own_oven { OwnOven }
import ./sentences { Span }
import ./serving { ServingTime }
import ./times { find_times }
import ./words { Word }

pub table Flag   | message: Str {
  no_time        | "no time found"
  no_temperature | "no single oven temperature"
}

// `span` is where the step is on the page, and `time_span` is where its time is. A step is
// skipped if it only heats the oven. One that only turns something off has no time, and cooks
// nothing.
pub type Step {
  pub readonly text: Text,
  pub readonly span: Span,
  pub readonly time_span: Span?,
  pub readonly minutes: Minutes,
  pub readonly needs: Needs,
  pub readonly says_serve_at_once: Bool,
  pub readonly is_skipped: Bool,
  pub readonly only_turns_off: Bool,
}
  // A step gets the minutes that are read in its own words, or one if there are none.
  claim (@time_span is none) == (minutes_in(@text) is none)
  claim @minutes == (minutes_in(@text) else 1)
  // The cook is never told to skip a step that has a time, or that holds anything.
  claim if @is_skipped { @time_span is none and @needs == Needs {} }
  claim if @only_turns_off { @time_span is none }

// The time that a step's words give, if they give one that a plan can use.
pub fn minutes_in(text: Str) -> Minutes? { find_times(words.split(text)).first()?.minutes }

pub data Dish { name: Text, title_span: Span?, steps: List<Step> = [] }

pub data Page {
  serving: ServingTime? = none,
  serving_span: Span? = none,
  oven: OwnOven = OwnOven {},
  dishes: List<Dish> = [],
}

pub fn Step.flags(self) -> List<Flag> {
  claim result.has(:no_time) == (@time_span is none)
  claim result.has(:no_time) == (minutes_in(@text) is none)
  claim result.has(:no_temperature) == (@needs.oven is :on(:unstated) | :on_then_off(:unstated))

  var flags = List<Flag>()
  if @time_span is none { flags.push(:no_time) }
  if @needs.oven.temperature() is some(:unstated) { flags.push(:no_temperature) }
  flags
}

pub fn read(text: Str) -> Page {
  Outline { serving, serving_span, oven, dishes } = find_outline(text)
  Page { serving, serving_span, oven, dishes: dishes.map(dish => read_dish(text, dish)) }
}

fn read_dish(text: Str, dish: DishOutline) -> Dish {
  var needs_reader = NeedsReader.new(), steps = List<Step>()
  for span in dish.steps { steps.push(read_step(text, span, edit needs_reader)) }
  Dish { name: dish.name, title_span: dish.title_span, steps }
}

// A step with no time still gets a minute, so that it takes its turn for the hands or the oven.
fn read_step(text: Str, span: Span, edit needs_reader: NeedsReader) -> Step {
  written = span.of(text)
  all = words.split(written)
  phrase = find_times(all).first()
  needs = needs_reader.read(all, phrase)
  time_span = if phrase is some(time) and time.minutes is not none {
    Span { start: span.start + all[time.first].start, end: span.start + all[time.end - 1].end }
  } else {
    none
  }

  Step {
    text: written,
    span,
    time_span,
    minutes: phrase?.minutes else 1,
    needs: needs else Needs {},
    says_serve_at_once: has_at_once_phrase(all),
    is_skipped: needs is none,
    only_turns_off: time_span is none and needs is not none and oven_off.only_turns_off(all),
  }
}

fn has_at_once_phrase(all: [Word]) -> Bool {
  for at, word in all {
    match (word.text[..], words.text_at(all, at + 1), words.text_at(all, at + 2)) {
      ("serve", "at", "once") | ("serve", "immediately", _) => return true
      ("serve", "straight" | "right", "away") => return true
      else => {}
    }
  }

  false
}
