// The styles that both panes use. Whatever a color says is also said by a word or a mark.
import extra/tui { Color, Style }

pub const muted = Style { dim: true }
pub const warning = Style { color: :yellow }
pub const forcing = Style { color: :red, bold: true }
pub const success = Style { color: :green }
pub const failure = Style { color: :red, reverse: true }

const dish_colors: [Color; 4] = [:cyan, :green, :magenta, :blue]

pub fn dish(index: Size) -> Style {
  Style { color: dish_colors[index % dish_colors.size], bold: true }
}
