// An export, from asking for a file name to saying what came of it. The text is made in
// export/csv_text.stet, and written by export/output_file.stet.
import ./app { App }
import ./export/csv_text
import ./export/output_file
import ./export/refusal { Refusal }
import ./plan_file { PlanFile }
import ./prompt { Field, Mistake, Prompt }

pub fn ask_for_name(edit app: App) {
  app.export_prompt = Prompt {
    title: "Export the charges of {app.period_name()}",
    fields: [Field { label: "File", hint: "such as charges.csv" }],
  }
}

// Exports under the name that was entered and closes the prompt, or leaves it open with the reason.
pub fn submit(edit app: App, name: Str, file: PlanFile, plan_path: Path) {
  // An export isn't a change.
  claim identical(app.ledger, old app.ledger) and identical(app.earlier, old app.earlier)

  {
    file.check_unchanged(plan_path) catch trouble { fail Refusal.plan_file(trouble) }
    output_file.save(name, text_of(app), plan_path)
  } catch refusal {
    edit prompt = app.export_prompt else panic("the name was entered in the prompt")
    prompt.mistake = Mistake { field: 0, message: refusal.message() }
    return
  }

  app.export_prompt = none
  app.notice = "{name} was written."
}

// The export of the period that's on the screen.
pub fn text_of(app: App) -> Text { csv_text.to_csv(app.period_name(), app.books.value) }

// **The same text,** however many periods have been closed since, and whatever the open one holds.
pub proof fn closed_period_exports_the_same(before: App, after: App) {
  require before.ledger.closed.is_prefix_of(after.ledger.closed)
  require before.look is some(first) and after.look is some(again) and first.period == again.period

  claim text_of(before) == text_of(after)
}
