// What surrounds each screen: the keys that work everywhere, and the prompt that's open.
import extra/term_ui as ui
import extra/tui { Run, Style }
import ./app { App, Screen }
import ./books { Books }
import ./figures { dollars }
import ./prompt { Prompt }
import ./screens/cells
import ./screens/compare
import ./screens/keys { is_change }
import ./screens/periods
import ./screens/projects
import ./screens/routes
import ./screens/services
import ./screens/split_arrows { ArrowWatch }
import ./screens/steps

// This runs again after every key, so change the state only inside a handler, such as
// `if ui.is_pressed(…)`. The screens use no files, so when a name is entered for an export, this
// returns it for `export.submit`.
pub fn show(edit app: App, edit arrows: ArrowWatch) -> Text? {
  keys.end_notice_or_drop_stray_key(edit app, edit arrows)
  tabs(edit app)
  if app.look is not none {
    ui.label("Looking back at {app.period_name()}", style: cells.banner)
  }

  match app.cursor.screen {
    :services => services.show(edit app)
    :projects if app.tracing is not none => routes.show(edit app)
    :projects => projects.show(edit app)
    :steps => steps.show(edit app)
    :compare => compare.show(edit app)
    :periods => periods.show(edit app)
  }

  if is_change(edit app, :char('u'), help: "undo") { app.undo() }
  if ui.is_pressed(:char('q'), help: "quit") { ui.quit() }
  totals(app.books)
  if app.save_problem is some(problem) { ui.text("Not saved: {problem}", style: cells.alarm) }
  if app.notice.is_empty() { ui.key_help() } else { ui.text(app.notice, style: cells.strong) }

  form_dialog(edit app)
  export_dialog(edit app)
}

fn tabs(edit app: App) {
  ui.row(
    gap: 1,
    () => for at, screen in Screen.all {
      ui.row(() => {
        style = Style { bold: screen == app.cursor.screen, reverse: screen == app.cursor.screen }
        ui.label(" {at + 1} {screen.title} ", style: style)
        help = if screen is :periods and app.look is not none { "end the look" } else { "" }
        if ui.is_pressed(:char(Char(u8('1' + at))), help: help) or ui.is_clicked() {
          app.go_to(screen)
        }
      })
    },
  )
}

fn totals(books: Books) {
  uncovered = books.outcome.uncovered()
  ui.styled_text([
    Run {
      text: "Costs {dollars(books.costs())} = allocated {dollars(books.outcome.allocated())} + ",
    },
    Run {
      text: "uncovered {dollars(uncovered)}",
      style: if uncovered > 0 { cells.caution } else { Style {} },
    },
  ])
}

fn form_dialog(edit app: App) {
  edit form = app.form else return
  answer = dialog(edit form.prompt) else return
  match answer {
    :canceled => app.form = none
    :entered => {
      app.submit()
      if app.form is some(refused) and refused.prompt.mistake is some(mistake) {
        ui.focus(refused.prompt.fields[mistake.field].label)
      }
    }
  }
}

// Returns the file name, when it's entered.
fn export_dialog(edit app: App) -> Text? {
  edit prompt = app.export_prompt else return none
  match try dialog(edit prompt) {
    :canceled => app.export_prompt = none
    :entered => return prompt.fields[0].typed
  }

  none
}

type Answer = entered | canceled

fn dialog(edit prompt: Prompt) -> Answer? {
  var answer: Answer? = none
  ui.dialog("form", prompt.title, width: :fixed(78), () => {
    for edit field in prompt.fields {
      ui.row(() => {
        ui.label(field.label, width: :fixed(9))
        if ui.text_input(field.label, edit field.typed, placeholder: field.hint) {
          answer = :entered
        }
      })
    }

    ui.text(prompt.mistake?.message else " ", style: cells.alarm)
    ui.label("Enter saves · Tab next field · Ctrl-U clears · Esc cancels", style: cells.muted)
    if ui.is_pressed(:escape) { answer = :canceled }
  })

  answer
}
