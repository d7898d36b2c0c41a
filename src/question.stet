// Asks before a game or match that's under way is lost.
import extra/term_ui as ui
import ./app { App, Request, is_under_way }
import ./keys { is_escape_pressed }
import ./widgets { bold, choice }

// Asks first if something is under way, and otherwise acts at once.
pub fn ask_or_do(edit app: App, request: Request) {
  claim if is_under_way(old app.sitting) {
    app.question == request and app.is_menu_open == old app.is_menu_open
  } else {
    app.question is none
  }

  claim if is_under_way(old app.sitting) or request is :quit {
    identical(app.sitting, old app.sitting)
  }

  if app.sitting is some(sitting) and sitting.is_under_way() {
    app.question = request
  } else {
    carry_out(edit app, request)
  }
}

// Takes the place of the menu or the board, which comes back if the player declines.
pub fn show(edit app: App, request: Request) {
  sitting = app.sitting else panic("the question is only asked about a game or match")
  kind = if sitting.contest.is_match { "match" } else { "game" }
  action = match request {
    :quit => "quit"
    :start(_) => "start another"
  }

  ui.text("This {kind} will be lost. Do you want to {action}?", style: bold)
  ui.column(() => {
    if choice('y', "Yes, {action}") { carry_out(edit app, request) }
    if choice('n', "No, keep it (or Esc)") or is_escape_pressed() { app.question = none }
  })
}

fn carry_out(edit app: App, request: Request) {
  app.question = none
  match request {
    :quit => ui.quit()
    :start(level) => app.start(level)
  }
}
