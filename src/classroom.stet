// The class folder, which has a file for each pupil's work on each puzzle.
import io
import ./name { Name }
import ./work { Found, Slot, Work }
import ./workbook { Workbook }

// A program that has just been killed may take a moment to let go of its name.
const time_to_let_go = 500ms

pub data AlreadyPlaying { pupil: Name }

pub fn AlreadyPlaying.message(self) -> Text { "{@pupil} is already playing." }

// Holds the name of this window's pupil, until it's dropped or the program ends in any way.
pub type Seat { lock: io.File? = none }

pub fn Seat.new() -> Seat { Seat {} }

pub fn Seat.hold(edit self, take lock: io.File) { @lock = lock }

// The view runs in a task of its own and copies its state, so it reaches the lock through a port.
pub shared port Window = Seat { hold }

default Window = Seat.new()

// Makes the folder if it's missing. Fails if it can't be written, which only writing can show.
pub fn prepare(folder: Path) {
  io.make_folders(folder)
  trial: Path = "{folder}/.trial-{Random.below(1 << 62)}"
  io.save(trial, "trial\n")
  io.remove(trial, durable: false)
}

fn slots(folder: Path) -> List<Slot> { io.list_names(folder).filter_map(file => Slot.of(file)) }

pub fn path_of(folder: Path, slot: Slot) -> Path { "{folder}/{slot.file_name()}" }

// Saves replace a whole file at once, so this needs no lock.
pub fn read_all(folder: Path, is_wanted: fn(Slot) -> Bool) -> Found {
  var found = Found {}
  for slot in slots(folder).filter(is_wanted) {
    contents = io.read(path_of(folder, slot)) catch e {
      if e.reason is not :missing { found.damaged.push(slot) }
      continue
    }

    if slot.decode(contents) is some(kept) {
      found.kept.push(kept)
    } else {
      found.damaged.push(slot)
    }
  }

  found
}

fn load(folder: Path, pupil: Name) -> Workbook {
  Workbook.new(pupil, read_all(folder, slot => slot.key == pupil.key()))
}

pub fn sign_in(folder: Path, pupil: Name) -> Workbook {
  // On a network disk, only a lock on a file keeps out other computers.
  lock = io.open_to_write("{folder}/{pupil.key()}.lock", durable: false)
  lock.lock(time_to_let_go) catch io.Error { reason: :busy, .. } {
    fail AlreadyPlaying { pupil: load(folder, pupil).pupil }
  }

  book = load(folder, pupil)
  Window.hold(lock)
  book
}

fn holds_damage(folder: Path, slot: Slot) -> Bool {
  contents = io.read(path_of(folder, slot)) catch io.Error { reason: :missing, .. } { return false }
  slot.decode(contents) is none
}

// Gives the file a name that nothing reads or replaces.
fn set_aside(folder: Path, slot: Slot) {
  var number = 1
  loop {
    aside: Path = "{folder}/{slot.file_name()}.damaged-{number}"
    io.rename_new(path_of(folder, slot), aside) catch e {
      if e.reason is :missing { return }
      if e.reason is not :exists { fail e }
      number += 1
      continue
    }

    return
  }
}

// The file is looked at again, since it may have been damaged while the pupil played.
fn save_page(folder: Path, page: Work, was_damaged: Bool) {
  if was_damaged or holds_damage(folder, page.slot()) { set_aside(folder, page.slot()) }
  io.save(path_of(folder, page.slot()), page.encode())
}

// Whatever can't be saved stays unsaved in the workbook, for the screen to say so.
pub fn save(folder: Path, edit book: Workbook) {
  claim before Workbook.mark_saved(_, _) { last io.save returned _ }

  for page in book.unsaved_work() {
    save_page(folder, page, book.is_damaged(page.puzzle)) catch _ { continue }
    book.mark_saved(page.puzzle)
  }
}
