// Asks a pupil in a class for their name.
import extra/term_ui as ui
import ./name { Name }
import ./styles { faint, strong, wrong }

pub data Question {
  typed: Text = "",
  objection: Text = "",
  answer: Name? = none,  // This waits for main to see whether the name is free.
}

fn Question.submit(edit self) {
  if @typed.is_blank() { return }
  @answer = Name.of(@typed)
  if @answer is none { @objection = name.rule }
}

pub fn show(edit asked: Question) {
  ui.panel("The Smudged Tournament Sheet", height: :fill, gap: 1, padding: (1, 1), () => {
    ui.label("What's your name?", style: strong)
    is_submitted = ui.text_input("name", edit asked.typed)
    if ui.has_changed("typed", asked.typed) { asked.objection = "" }
    if is_submitted { asked.submit() }
    ui.text(asked.objection, style: wrong)
  })

  ui.label(" Enter accept  Backspace rub out  Esc quit", style: faint)
  if ui.is_pressed(:escape) { ui.quit() }
}
