// The class folder, which has a file for each pupil's work on each puzzle.
import file_changes { Snapshot }
import io
import ./name { Name }
import ./round { Round }
import ./work { Contents, Found, PuzzleId, Slot, Work }
import ./workbook { Workbook }

// A program that has just been killed may take a moment to let go of its name.
const time_to_let_go = 500ms

pub data AlreadyPlaying { pupil: Name }

pub fn AlreadyPlaying.message(self) -> Text { "{@pupil} is already playing." }

// Holds the name of this window's pupil, until it's dropped or the program ends in any way.
pub type Seat { lock: io.File? = none }

pub fn Seat.new() -> Seat { Seat {} }

pub fn Seat.hold(edit self, take lock: io.File) { @lock = lock }

// The view runs in a task of its own and copies its state, so it reaches the lock through a port.
pub shared port Window = Seat { hold }

default Window = Seat.new()

// Makes the folder if it's missing. Fails if it can't be written, which only writing can show.
pub fn prepare(folder: Path) {
  io.make_folders(folder)
  trial: Path = "{folder}/.trial-{Random.below(1 << 62)}"
  io.save(trial, "trial\n")
  io.remove(trial, durable: false)
}

fn slots(folder: Path) -> List<Slot> { io.list_names(folder).filter_map(file => Slot.of(file)) }

pub fn path_of(folder: Path, slot: Slot) -> Path { "{folder}/{slot.file_name()}" }

// Saves replace a whole file at once, so this needs no lock.
fn read_slot(folder: Path, slot: Slot) -> Contents {
  bytes = io.read(path_of(folder, slot)) catch e {
    return if e.reason is :missing { :missing } else { :unreadable }
  }

  if slot.decode(bytes) is some(kept) { :whole(kept) } else { :garbled }
}

pub fn read_all(folder: Path, is_wanted: fn(Slot) -> Bool) -> Found {
  var found = Found {}
  for slot in slots(folder).filter(is_wanted) {
    match take read_slot(folder, slot) {
      :missing => {}
      :whole(kept) => found.kept.push(kept)
      :garbled | :unreadable => found.damaged.push(slot)
    }
  }

  found
}

fn load(folder: Path, pupil: Name) -> Workbook {
  Workbook.new(pupil, read_all(folder, slot => slot.key == pupil.key()))
}

pub fn sign_in(folder: Path, pupil: Name) -> Workbook {
  // On a network disk, only a lock on a file keeps out other computers.
  lock = io.open_to_write("{folder}/{pupil.key()}.lock", durable: false)
  lock.lock(time_to_let_go) catch io.Error { reason: :busy, .. } {
    fail AlreadyPlaying { pupil: load(folder, pupil).pupil }
  }

  book = load(folder, pupil)
  Window.hold(lock)
  book
}

// Play goes on while the folder is out of reach, from what the workbook has. Saving looks again.
// The folder is listed first, since a read alone would take such a folder for an unreadable file.
pub fn open(folder: Path, edit book: Workbook, puzzle: PuzzleId) -> Round {
  slot = Slot { key: book.pupil.key(), puzzle }
  is_listed = slots(folder).has(slot) catch _ { false }
  book.open(puzzle, if is_listed { read_slot(folder, slot) } else { :missing })
}

// Has `create` make the first free one of FILE.WORD-1, FILE.WORD-2 and so on. Nothing reads or
// replaces those.
fn put_aside(folder: Path, slot: Slot, word: Str, create: fn(Path) fails io.Error) {
  var number = 1
  loop {
    create("{folder}/{slot.file_name()}.{word}-{number}") catch io.Error { reason: :exists, .. } {
      number += 1
      continue
    }

    return
  }
}

const no_file = Snapshot { bytes: none }

// What a save finds in the file that it's about to write over.
type Occupant =
  | nothing
  | damage
  | known(Work)           // This window made it, or has already taken it in.
  | arrived(Work, Round)  // It's good work from elsewhere, and this is its sheet.

fn judge(slot: Slot, seen: Snapshot, book: Workbook) -> Occupant {
  bytes = seen.bytes else return :nothing
  held = slot.decode(bytes) else return :damage
  if book.knows(held) { return :known(held) }
  other =
    Round.new(slot.puzzle.level, slot.puzzle.number).resumed(held.progress) else return :damage
  :arrived(held, other)
}

// Fails if the file can't be read now but could on opening, since that may pass.
fn look(folder: Path, slot: Slot, book: Workbook) -> (Snapshot, Occupant) {
  seen = file_changes.snapshot(path_of(folder, slot)) catch e {
    if not book.was_unreadable(slot.puzzle) { fail e }
    return (no_file, :damage)
  }

  occupant = judge(slot, seen, book)
  (seen, occupant)
}

// Sets aside whatever a save would destroy, and returns what's then left to be written over.
fn make_way(folder: Path, slot: Slot, take seen: Snapshot, occupant: Occupant) -> Snapshot {
  match occupant {
    :nothing | :known(_) => seen
    :damage => {
      put_aside(folder, slot, "damaged", aside => {
        io.rename_new(path_of(folder, slot), aside) catch io.Error { reason: :missing, .. } {}
      })

      no_file
    }

    // It's copied and not moved, so that the report keeps its solving if the save then fails.
    :arrived(_, _) => {
      bytes = seen.bytes else panic("the work was read from these")
      put_aside(folder, slot, "replaced", aside => io.save_new(aside, bytes))
      seen
    }
  }
}

// Notes the work that was found, so that a save which is tried again won't set it aside twice.
fn take_in(occupant: Occupant, edit book: Workbook, edit in_play: Round?) {
  if occupant is :known(held) | :arrived(held, _) { book.mark_seen(held) }
  :arrived(held, other) = occupant else return

  // The workbook needs the other sheet's hints and solving, since its page is what's about to be
  // saved, and the puzzle may have been left. A round that's still in play needs them too, since
  // her next change makes a new page from that alone.
  book.credit(other)
  if edit in_play is some(current) and PuzzleId.of(current) == held.puzzle {
    current = current.credited_with(other)
  }
}

// Whatever can't be saved stays unsaved in the workbook, for the screen to say so.
pub fn save(folder: Path, edit book: Workbook, edit in_play: Round?) {
  claim before Workbook.mark_saved(_, _) { last Snapshot.replace_if_unchanged returned _ }

  // None of these removes a file, or replaces one without a look at it.
  claim never uses files except [
    files.read,
    io.rename_new,
    io.save_new,
    Snapshot.replace_if_unchanged,
  ]

  for slot in book.unsaved_slots() {
    (seen, occupant) = look(folder, slot, book) catch _ { continue }
    left = make_way(folder, slot, seen, occupant) catch _ { continue }
    take_in(occupant, edit book, edit in_play)
    page = book.begin_save(slot.puzzle)
    left.replace_if_unchanged(path_of(folder, slot), page.encode()) catch _ { continue }
    book.mark_saved(slot.puzzle)
  }
}
