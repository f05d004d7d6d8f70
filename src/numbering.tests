// A teacher may have planned a lesson around a grade and a number, so these tests pin the puzzles.
// If one fails, the change has given some numbers other puzzles, or other words.
import codec
import sha256
import ./grade { Grade }
import ./round { PuzzleNumber, Round }
import ./tournament { all_games }
import ./wording

// All that a pupil is given: the children, the results above the diagonal, and the clues.
fn written_out(level: Grade, number: PuzzleNumber) -> List<Text> {
  current = Round.new(level, number)
  names = current.children.map(child => "{child.title}")
  results = all_games(level.size).map(game => if current.paper.at(game) is :ink(ending) {
    wording.score(ending.halves)
  } else {
    "?"
  })

  var lines: List<Text> = [names.join(" "), results.join(" ")]
  for said in current.problem.clues {
    if said is :total(player, halves) { lines.push("{names[player]} has {wording.score(halves)}") }
    if wording.remark(said, current.children) is some(heard) {
      lines.push("{heard.speaker}: {heard.words}")
    }
  }

  lines
}

expect written_out(:pawn, 1) == [
  "Davit Mariam Narek Ruben",
  "? ? ? 0 ? ?",
  "Narek: I won exactly 2 games.",
  "Someone: There were no draws in the whole tournament.",
  "Ruben: I didn't lose to Davit.",
  "Mariam: I didn't lose to Davit.",
  "Davit has 1",
  "Mariam has 1",
]

expect written_out(:knight, 1) == [
  "Ani Gayane Ruben Tigran Vahe",
  "? ? 0 ? ? ? ½ ? ? ?",
  "Ani: I drew exactly 1 game.",
  "Tigran: I never drew.",
  "Vahe: I never won.",
  "Ruben: I didn't draw with Gayane.",
  "Ani has 1½",
  "Gayane has 2",
  "Ruben has 2",
]

expect written_out(:bishop, 1) == [
  "Hayk Koryun Lilit Sona Zara",
  "? ? ? ? 1 ? ? ? ? 0",
  "Zara: I finished exactly 1 point ahead of Hayk.",
  "Hayk: I never drew.",
  "Koryun: I won exactly 3 games.",
  "Sona: I won exactly 1 game.",
  "Sona: I didn't lose to Koryun.",
  "Koryun has 3",
  "Lilit has 1",
]

expect written_out(:rook, 1) == [
  "Gayane Koryun Lilit Sona Zara",
  "? ? ? ? ? 1 ½ ? ? ?",
  "Sona: I never won.",
  "Koryun: I never lost.",
  "Zara: I beat the one who came last.",
  "Someone: Exactly 6 games were drawn in the whole tournament.",
  "Lilit has 3",
  "Sona has 1½",
]

expect written_out(:queen, 1) == [
  "Gayane Hayk Koryun Lilit Mariam Zara",
  "? ? ? ? 1 ? ½ ? 1 ? ? ? ? ? ?",
  "Someone: The winner never lost.",
  "Koryun: I drew exactly 2 games.",
  "Lilit: I finished ahead of Koryun.",
  "Someone: The one who came last never won.",
  "Mariam: I never drew.",
  "Gayane has 1",
  "Lilit has 4",
  "Mariam has 2",
]

fn fingerprint(level: Grade, numbers: [PuzzleNumber]) -> Text {
  puzzles = numbers.map(number => written_out(level, number).join("\n"))
  codec.hex(sha256.sha256(puzzles.join("\n\n"))[..8])
}

// The first numbers, the last that the program picks by itself, and some that need 64 bits.
fn pinned_numbers() -> List<PuzzleNumber> {
  var numbers: List<PuzzleNumber> = [9999, (1 << 32) + 1, Int.max_value()]
  for number in 1..=30 { numbers.push(number) }
  numbers
}

test "the numbers give the puzzles that they always have" {
  set_time_limit(120s)
  (level, expected) = each(
    (Grade.pawn, "01ec1e16a017bb8d"),
    (Grade.knight, "43a3cf086662ed7d"),
    (Grade.bishop, "7eee43aece86d387"),
    (Grade.rook, "60bda78589b86d75"),
    (Grade.queen, "c10bfa6e91a6769e"),
  )
  expect fingerprint(level, pinned_numbers()) == expected
}
