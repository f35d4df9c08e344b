// Pieces of recipes whose meaning is known, which the tests of reading put together in the ways
// that a cook might.
import ./kitchen { Job, Needs, Temperature }
import ./off_spells { jobs_for }
import ./page { Step }
import ./plan { Plan }
import ./temperatures { find_temperature }
import ./words

pub type FewMinutes = Int where 1 <= it <= 40

pub type Degrees = Int where 50 <= it <= 290

pub fn steps_in(recipe: Str) -> List<Step> { page.read("# Dish\n{recipe}").dishes[0].steps }

pub fn jobs_in(recipe: Str) -> List<Job> { jobs_for(steps_in(recipe)) }

pub fn texts_and_jobs_in(recipe: Str) -> List<(Text, Job)> {
  steps = steps_in(recipe)
  jobs = jobs_for(steps)
  List.filled_by(steps.size, at => (steps[at].text, jobs[at]))
}

pub const burner = Needs { burner: true }

pub fn oven(degrees: Int) -> Needs { Needs { oven: :on(:celsius(degrees)) } }

pub const grill = Needs { oven: :on(:unstated) }

pub table Task | words: Str                   | can_follow_and: Bool {
  knead        | "knead the flour and butter" | false
  rest         | "rest"                       | false
  bake         | "bake at 220"                | true
  roast        | "roast at 220"               | true
  grill        | "grill at 220"               | true
  broil        | "broil at 220"               | true
  fry          | "fry the onions"             | true
  boil         | "boil"                       | true
  simmer       | "simmer"                     | true
  leave        | "leave to rise"              | true
  season       | "season and roast at 220"    | false
}

pub table needs_of(task: Task) -> Needs {
  :knead           => Needs { hands: true }
  :fry             => Needs { hands: true, burner: true }
  :boil or :simmer => Needs { burner: true }
  :rest or :leave  => Needs {}
  else             => Needs { oven: :on(:celsius(220)) }
}

// Words after a job that add no work to it.
pub table Remark | words: Str {
  nothing        | ""
  until_brown    | " until crisp and brown"
  now_and_then   | ", turning now and then"
  every_so       | ", turning every 5 minutes"
  last_part      | ", turning for the last 5 minutes"
  final_part     | ", turning for the final 2-3 minutes"
}

// Words that offer a longer time as a limit.
pub table Offer | words: Str {
  up_to         | " up to"
  preferably    | " preferably"
  ideally       | " IDEALLY"
  both          | " ideally up to"
}

// Steps that cook the dish somewhere.
pub table Cooking  | words: Str                                        | place: Needs {
  roast            | "Roast for 20 minutes at 220."                    | oven(220)
  put_in           | "Put in the oven at 160."                         | oven(160)
  preheat_and_bake | "Preheat the oven to 200 and bake for an hour."   | oven(200)
  turn_down        | "Reduce the heat to 150 and cook for 10 minutes." | oven(150)
  grill_hot        | "Grill at 240 for 5 minutes."                     | oven(240)
  grill            | "Grill for 5 minutes."                            | Needs { oven: :on(:unstated) }
  fry              | "Fry for 5 minutes."                              | burner
  simmer           | "Simmer until soft."                              | burner
  further_at       | "Cook the beef for a further 5 minutes at 170."   | oven(170)
  further_on       | "Cook the beef on the hob for another 5 minutes." | burner
  further_in       | "Cook for 5 more minutes in a frying pan."        | burner
}

pub type History = List<Cooking> where it.size <= 3

// Whatever a dish has been through, it starts again here with the oven at 160.
pub fn after(history: [Cooking]) -> Text {
  history.map(cooking => "{cooking.words} ").join("") + "Bake for 5 minutes at 160. Baste. "
}

// Expects the dish's last step to have these needs. If that's the oven, then a dish that wants it
// hotter has to stay out of it.
pub fn expect_last_step(recipe: Str, needs: Needs) {
  dinner = Plan.new(page.read("# Dish\n{recipe}\n# Rival\nRoast at 250 for 40 minutes."))
  last = dinner.slots.last_where(slot => slot.dish == 0) else panic("the dish has steps")
  rival = dinner.slots.last_where(slot => slot.dish == 1) else panic("the rival has a step")
  expect last.job.needs == needs
  if needs.oven is not :unused { expect last.end <= rival.start or rival.end <= last.start }
}

pub fn oven_after_hot_start(steps: Str) -> Temperature? {
  steps_in("Bake at 295 for 10 minutes. {steps}").last()?.needs.oven.temperature()
}

// Steps with no time that put the dish in the oven or under the grill.
pub table Putting | words: Str                                     | place: Needs {
  put             | "Put in the oven at 180"                       | oven(180)
  transfer        | "Transfer to the oven"                         | oven(160)
  with_object     | "Put the beef and carrots into a 350°F oven"   | Needs { oven: :on(:fahrenheit(350)) }
  back            | "Cover and return to oven"                     | oven(160)
  middle          | "Place in the middle of the preheated oven"    | oven(160)
  shelf           | "Slide onto the top shelf of the oven"         | oven(160)
  move            | "Just move it to the oven"                     | oven(160)
  covered         | "Set the pot in the oven and cover"            | oven(160)
  after_frying    | "Fry until golden and transfer to the oven"    | oven(160)
  only_degrees    | "Pop it in at 180"                             | oven(180)
  after_heating   | "Heat the oven to 200 and put the chicken in"  | oven(200)
  vague           | "Put in the oven for a few minutes"            | oven(160)
  under           | "Place under the grill"                        | grill
  two_words       | "Put in a hot, preheated oven"                 | oven(160)
  second_move     | "Put in a tin, season and slide into the oven" | oven(160)
  verb_as_food    | "Put the onions and brown rice in the oven"    | oven(160)
  under_hot       | "Pop under a hot broiler at 240"               | oven(240)
}

// What comes between one step's last word and the next one's verb.
pub table Break | words: Str {
  period        | ". "
  line          | "\n"
  then          | ", then "
  and_then      | " and then, "
  semicolon     | "; "
  next          | ". Next, just "
}

pub type BareVerb = cook | leave | braise | stew | toast | brown

pub table Pronoun | words: Str {
  nothing         | ""
  it_alone        | " it"
  them            | " them"
}

// What follows a bare step's verb.
pub table BareTime | words: Str {
  minutes          | " for 25 minutes"
  hours            | " for 1 hour and 30 minutes, adding water to the pan now and then"
  until            | " until tender"
  and_out          | " for 25 minutes before taking out of the oven"
  and_aside        | " for 25 minutes and set aside"
}

pub data Bare { before: Break, pronoun: Pronoun, time: BareTime }

pub fn Bare.words(self, verb: BareVerb) -> Text {
  "{@before.words}{verb.name}{@pronoun.words}{@time.words}"
}

pub type TrayUse = baking | roasting
pub type TrayShape = tray | tin | sheet | dish | pan
pub data Tray { use: TrayUse, shape: TrayShape, is_plural: Bool }

pub fn Tray.words(self) -> Text {
  name = "{@use.name} {@shape.name}"
  if not @is_plural { return "a large {name}" }
  if @shape is :dish { "two {name}es" } else { "two {name}s" }
}

// Steps with no time that heat the oven to 200.
pub table Heating | words: Str {
  heat            | "Heat the oven to 200"
  preheat         | "Preheat oven to 200C"
  hyphen          | "Pre-heat the fan oven to 200"
  only_degrees    | "Preheat to 200"
  heat_up         | "Heat up the oven to 200"
  turn_up         | "Turn the heat up to 200"
  switch_on       | "Switch on the oven at 200"
  set             | "Set the oven to 200"
  among_jobs      | "Heat the oven to 200 and season the fish"
}

pub type HeatingVerb = cook | heat | warm | reheat | braise | stew | toast | brown | melt | char

pub fn temperature_in(text: Str) -> Temperature? { find_temperature(words.split(text)) }
