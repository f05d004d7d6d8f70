// Tells a pupil in a class about trouble with their saved work.
import extra/term_ui as ui
import ./styles { urgent }
import ./workbook { Workbook }

// Takes one row, or none if all is well.
pub fn show(book: Workbook?) {
  own = book else return
  var said = List<Text>()
  if own.tells_of_damage { said.push("Some of your saved work couldn't be read.") }
  if not own.is_saved() { said.push("Your work isn't being saved.") }
  if not said.is_empty() { ui.label(said.join(" "), style: urgent, align: :center) }
}
