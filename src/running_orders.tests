// Ways to look at a page's saved running order, for tests that know it to the letter.
import ./page
import ./plan { Plan }
import ./wording

// Returns every line of the running order, for a whole page.
pub fn lines_for(text: Str) -> List<Text> {
  wording.running_order(Plan.new(page.read(text))).lines().map(line => "{line}")
}

// The rest take only a page's dishes, and serve them at 7.
fn dinner_lines(dishes: Str) -> List<Text> { lines_for("Dinner at 7\n\n{dishes}") }

// Returns the line that says when to start, and which step forces that.
pub fn start_line_for(dishes: Str) -> Text { dinner_lines(dishes)[1] }

// Returns all the rows above "Serve.".
pub fn rows_for(dishes: Str) -> List<Text> {
  lines = dinner_lines(dishes)
  lines[3..lines.size - 1]
}

pub fn oven_rows_for(dishes: Str) -> List<Text> { rows_for(dishes).filter(row => is_oven_row(row)) }

// Leaves out the oven's rows, and the name that's given to a dish with no title.
pub fn step_rows_for(dishes: Str) -> List<Text> {
  rows_for(dishes).filter(row => not is_oven_row(row)).map(row => row.replace("First dish: ", ""))
}

fn is_oven_row(row: Str) -> Bool { row.contains("[ready at ") }

// Returns the time of the first row that has these words.
pub fn time_of(words: Str, dishes: Str) -> Text {
  row = rows_for(dishes).first_where(row => row.contains(words)) else panic("no row has {words}")
  row.cut(' ').0
}

// Returns when a dish's last step starts, and all that the plan says after its words.
pub fn last_step(recipe: Str) -> Text {
  row = step_rows_for(recipe).last() else panic("there are no steps")
  "{row.cut(' ').0} [{row.cut('[').1 else panic("a row has its needs")}"
}
