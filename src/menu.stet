// The first screen, which explains the game and starts one.
import extra/term_ui as ui
import ./app { App }
import ./keys { is_escape_pressed }
import ./picture { look_of }
import ./question { ask_or_do }
import ./widgets { choice }

const rules = [
  "Take turns pressing pegs into any free squares. After each one, a soap film settles along the "
    + "shortest border that keeps the two colors apart. The walls cost it nothing.",
  "You hold the squares on your side. Those that an equally short film could give to either side "
    + "are neutral, and the film is dashed beside them. After ten pegs each, whoever holds more "
    + "squares wins. A match is the fair way to play: it's two games with the colors swapped, and "
    + "the greater total wins.",
]

pub fn show(edit app: App) {
  ui.column(height: :fill, gap: 1, () => {
    for paragraph in rules { ui.text(paragraph) }
    ui.column(() => {
      if choice('1', "Play the computer: easy") { ask_or_do(edit app, :start(:easy)) }
      if choice('2', "Play the computer: medium") { ask_or_do(edit app, :start(:medium)) }
      if choice('3', "Play the computer: hard") { ask_or_do(edit app, :start(:hard)) }
      if choice('f', "Play a friend at this keyboard") { ask_or_do(edit app, :start(none)) }
    })

    ui.column(() => {
      chosen = if app.is_match_chosen { "a match of two games" } else { "a single game" }
      if choice('t', "Change the type of play. You've chosen {chosen}") {
        app.is_match_chosen = not app.is_match_chosen
      }

      order = if app.chosen_color is :red { "go first" } else { "have the last peg" }
      detail = if app.is_match_chosen { " in game 1" } else { ", and {order}" }
      color = "Change color. Against the computer you're {look_of(app.chosen_color).name}"
      if choice('c', "{color}{detail}") { app.chosen_color = app.chosen_color.rival() }
      if app.sitting is not none and (choice('b', "Back to the game") or is_escape_pressed()) {
        app.is_menu_open = false
      }

      if choice('q', "Quit") { ask_or_do(edit app, :quit) }
    })
  })
}
