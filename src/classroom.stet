// The class folder, which has a file for each pupil's work on each puzzle.
import io
import ./name { Name }
import ./work { Slot, Work }
import ./workbook { Workbook }

// Makes the folder if it's missing. Fails if it can't be written, which only writing can show.
pub fn prepare(folder: Path) {
  io.make_folders(folder)
  trial: Path = "{folder}/.trial-{Random.below(1 << 62)}"
  io.save(trial, "trial\n")
  io.remove(trial, durable: false)
}

fn slots(folder: Path) -> List<Slot> { io.list_names(folder).filter_map(file => Slot.of(file)) }

fn path_of(folder: Path, slot: Slot) -> Path { "{folder}/{slot.file_name()}" }

pub fn load(folder: Path, pupil: Name) -> Workbook {
  var kept = List<Work>()
  for slot in slots(folder).filter(slot => slot.key == pupil.key()) {
    path = path_of(folder, slot)
    kept.push(slot.decode(io.read(path)) else fail io.error(path, :invalid))
  }

  Workbook.new(pupil, kept)
}

// Whatever can't be saved stays unsaved in the workbook, for the screen to say so.
pub fn save(folder: Path, edit book: Workbook) {
  for page in book.unsaved_work() {
    io.save(path_of(folder, page.slot()), page.encode()) catch _ { continue }
    book.mark_saved(page.puzzle)
  }
}
