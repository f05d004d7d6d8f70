// One pupil's work on one puzzle, and the file that holds it.
import crc
import json { Json }
import ./grade { Grade }
import ./name { Name }
import ./progress { Progress }
import ./round { PuzzleNumber, Round }

pub data PuzzleId { level: Grade, number: PuzzleNumber }

pub fn PuzzleId.of(current: Round) -> PuzzleId {
  PuzzleId { level: current.level, number: current.number }
}

pub fn PuzzleId.title(self) -> Text { "{@level.title} {@number}" }

// Of a pupil's puzzles, the one that was last worked on has the highest `order`. A clock wouldn't
// do, since the computers in a class may disagree.
pub data Work { pupil: Name, puzzle: PuzzleId, order: Size, progress: Progress }

pub Work is Json { is_saved = true }

// Whose work a file is meant to hold, and on what.
pub data Slot { key: Text, puzzle: PuzzleId }

// What was read from one file. Work that's whole may still break a rule of the sheet.
pub type Contents = missing | whole(Work) | garbled | unreadable

// What was read from a folder. The damaged files are those that were garbled or unreadable.
pub data Found { kept: List<Work> = [], damaged: List<Slot> = [] }

pub fn Work.slot(self) -> Slot { Slot { key: @pupil.key(), puzzle: @puzzle } }

pub fn Slot.file_name(self) -> Text { "{@key}.{@puzzle.level.name}.{@puzzle.number}.work" }

// Returns none for any name that `file_name` wouldn't give.
pub fn Slot.of(file_name: Str) -> Slot? {
  [pupil, level, number, _] = file_name.split('.').list() else return none
  slot = Slot {
    key: (try Name.of(pupil)).key(),
    puzzle: PuzzleId {
      level: try Grade.from_name(level),
      number: try PuzzleNumber.of(try number.to_int()),
    },
  }

  if slot.file_name() == file_name { slot } else { none }
}

fn checksum(line: [u8]) -> Text { crc.crc32(0, line).hex(8) }

// A line of JSON and then its checksum, which catches damage that would still read as a sheet.
pub fn Work.encode(self) -> List<u8> {
  line = json.encode(self)
  concat([line, "\n{checksum(line)}\n"])
}

// Returns none if the file is damaged, or is of another pupil or puzzle. Whether it keeps the rules
// of the sheet is for `Round.resumed` to say.
pub fn Slot.decode(self, contents: [u8]) -> Work? {
  claim if result is some(kept) { kept.pupil.key() == @key and kept.puzzle == @puzzle }

  (line, rest) = contents.cut('\n')
  if try rest != "{checksum(line)}\n".bytes { return none }
  kept = json.decode_saved<Work>(line) catch _ { return none }
  if kept.slot() == self { kept } else { none }
}
