import ./round { Round }

const pawn_1 = PuzzleId { level: :pawn, number: 1 }

fn sample() -> Work {
  var current = Round.new(:pawn, 1)
  current.enter(:win)
  current.ask_for_hint()
  pupil = Name.of("Ani") else panic("that's a name")
  Work { pupil, puzzle: pawn_1, order: 1, progress: current.progress() }
}

test "any work reads back as it was written" (puzzle: PuzzleId, order: Size, progress: Progress) {
  written = Work { ..sample(), puzzle, order, progress }
  expect written.slot().decode(written.encode()) == written
  expect Slot.of(written.slot().file_name()) == written.slot()
}

test "a file is refused if it's cut short, or any bit of it is changed" {
  (slot, contents) = (sample().slot(), sample().encode())
  for at in 0..contents.size {
    expect slot.decode(contents[..at]) is none
    for bit in 0..8 {
      var changed = copy contents
      changed[at] ^= u8(1 << bit)
      expect slot.decode(changed) is none
    }
  }
}

test "work that's copied to another pupil's or puzzle's file is refused" {
  slot = Slot.of(each("hayk.pawn.1.work", "ani.pawn.2.work", "ani.rook.1.work"))
    else panic("that's a file of work")
  expect slot.decode(sample().encode()) is none
}

test "each slot has only one file name" {
  expect Slot.of("qnarik 2.pawn.1.work") == Slot { key: "qnarik 2", puzzle: pawn_1 }
  for other in ["Ani.pawn.1.work", "ani.pawn.01.work", "ani.pawn.1.work.damaged-1", "ani.lock"] {
    expect Slot.of(other) is none
  }
}
