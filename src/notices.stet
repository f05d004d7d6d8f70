// Tells a pupil in a class about trouble with their saved work.
import extra/term_ui as ui
import ./styles { urgent }
import ./workbook { Workbook }

// Takes one row, or none if all is well.
pub fn show(book: Workbook?) {
  own = book else return
  if not own.is_saved() {
    ui.label("Your work isn't being saved.", style: urgent, align: :center)
  }
}
