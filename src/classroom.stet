// The class folder, which has a file for each pupil's work on each puzzle.
import io
import ./name { Name }
import ./work { Slot, Work }
import ./workbook { Workbook }

// A program that has just been killed may take a moment to let go of its name.
const time_to_let_go = 500ms

pub data AlreadyPlaying { pupil: Name }

pub fn AlreadyPlaying.message(self) -> Text { "{@pupil} is already playing." }

// Holds the name of this window's pupil, until it's dropped or the program ends in any way.
pub type Seat { lock: io.File? = none }

pub fn Seat.new() -> Seat { Seat {} }

pub fn Seat.hold(edit self, take lock: io.File) { @lock = lock }

// The view runs in a task of its own and copies its state, so it reaches the lock through a port.
pub shared port Window = Seat { hold }

default Window = Seat.new()

// Makes the folder if it's missing. Fails if it can't be written, which only writing can show.
pub fn prepare(folder: Path) {
  io.make_folders(folder)
  trial: Path = "{folder}/.trial-{Random.below(1 << 62)}"
  io.save(trial, "trial\n")
  io.remove(trial, durable: false)
}

fn slots(folder: Path) -> List<Slot> { io.list_names(folder).filter_map(file => Slot.of(file)) }

fn path_of(folder: Path, slot: Slot) -> Path { "{folder}/{slot.file_name()}" }

fn load(folder: Path, pupil: Name) -> Workbook {
  var kept = List<Work>()
  for slot in slots(folder).filter(slot => slot.key == pupil.key()) {
    path = path_of(folder, slot)
    kept.push(slot.decode(io.read(path)) else fail io.error(path, :invalid))
  }

  Workbook.new(pupil, kept)
}

pub fn sign_in(folder: Path, pupil: Name) -> Workbook {
  // On a network disk, only a lock on a file keeps out other computers.
  lock = io.open_to_write("{folder}/{pupil.key()}.lock", durable: false)
  lock.lock(time_to_let_go) catch io.Error { reason: :busy, .. } {
    fail AlreadyPlaying { pupil: load(folder, pupil).pupil }
  }

  book = load(folder, pupil)
  Window.hold(lock)
  book
}

// Whatever can't be saved stays unsaved in the workbook, for the screen to say so.
pub fn save(folder: Path, edit book: Workbook) {
  for page in book.unsaved_work() {
    io.save(path_of(folder, page.slot()), page.encode()) catch _ { continue }
    book.mark_saved(page.puzzle)
  }
}
