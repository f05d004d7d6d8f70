// Asking for a hint, and writing it in.
part of round

import ./counting { Finding }
import ./explanation { Explanation }
import ./finishing { is_written_in }
import ./grounds
import ./hint { Hint }

// Until there's a page, the pupil has only been told where to look, and to think about `subject`.
pub data OpenHint { found: Hint, subject: Game, words: Explanation, page: Size? = none }

// Undo takes the cursor to a move's first square, so that has to be the subject's own.
fn OpenHint.findings_to_write(self) -> List<Finding> {
  claim every finding in @found.findings { result.has(finding.from_side_of(@subject)) }
  claim every written in result {
    any finding in @found.findings { written == finding.from_side_of(@subject) }
  }

  findings = @found.findings.map(finding => finding.from_side_of(@subject))
  findings.filter(finding => finding.game == @subject)
    + findings.filter(finding => finding.game != @subject)
}

// With `no_hint`, the panel says that the cursor's game has none.
pub type HintPanel = closed | open(OpenHint) | no_hint

spec fn HintPanel.found(self) -> Hint? {
  if self is :open(open) { open.found } else { none }
}

// Opens the hint as one about the cursor's game.
fn Round.open(edit self, take found: Hint) {
  proved require found.adds_to(@problem, @paper) and found.is_news_of(@cursor, @paper)
  proved require every game: Game { found.basis.at(game).has_all(@paper.at(game).possible()) }

  @conclusions_given.push_unique(found.conclusion())
  @has_new_work = true
  words = explanation.explain(found, @paper, @problem.clues, @children)
  @hint_panel = :open(OpenHint { found, subject: @cursor, words })
}

// Opens a hint, or says more about the one that's open.
pub fn Round.ask_for_hint(edit self) {
  claim @paper == old @paper
  claim if old @hint_panel is not :open(_) { @hint_panel.found() == hint.next(@problem, @paper) }

  // Turning a page doesn't change the hint, so what's written in is what `hint.next` found.
  claim if old @hint_panel is :open(before) { @hint_panel.found() == before.found }

  if edit @hint_panel is :open(open) {
    open.page = if open.page is some(page) { page + 1 } else { 0 }
    return
  }

  found = hint.next(@problem, @paper) else return
  @cursor = found.findings[0].game
  @open(found)
}

// Opens a hint about the cursor's game, or says more if the one that's open is about it.
pub fn Round.ask_about_game(edit self) {
  claim @paper == old @paper and @cursor == old @cursor

  // Whatever hint is then open tells something new of the cursor's game.
  claim if @hint_panel is :open(open) { open.found.is_news_of(@cursor, @paper) }
  claim if old @hint_panel is :open(before) and hint.tell_of(before.found.findings, @cursor) {
    @hint_panel.found() == before.found
  } else {
    @hint_panel.found() == hint.next(@problem, @paper, @cursor)
  }

  // Having no hint to give isn't counted, and isn't work.
  claim if @hint_panel is not :open(_) {
    @conclusions_given == old @conclusions_given and @has_new_work == old @has_new_work
  }

  if @hint_panel is :open(open) and hint.tell_of(open.found.findings, @cursor) {
    return @ask_for_hint()
  }

  @close_hint()
  if hint.next(@problem, @paper, @cursor) is some(found) {
    @open(found)
  } else if @verdict() is not :solved(_) {
    @hint_panel = :no_hint
  }
}

pub fn Round.hints_used(self) -> Size { @conclusions_given.size }

pub fn Round.close_hint(edit self) { @hint_panel = :closed }

// Writes in what the hint found, once it's been explained.
pub fn Round.follow_hint(edit self) {
  claim if old @hint_panel is :open(open) and open.page is not none {
    is_written_in(open.found.findings, old @paper, @paper)
  }

  // A result that was ruled out in pencil only comes back in the two ways that a hint warns of.
  claim every game: Game {
    if (old @paper).at(game) is :pencil(marks) and not marks.has_all(@paper.at(game).possible()) {
      old @hint_panel is :open(open) and any finding in open.found.findings {
        finding.game.is_same_as(game)
          and (hint.widens_marks(old @paper, finding) or hint.contradicts(old @paper, finding))
      }
    }
  }

  :open(open) = @hint_panel else return
  if open.page is none { return @ask_for_hint() }
  findings = open.findings_to_write()
  spec before = @paper
  spec told = open.found.findings
  spec subject = open.subject
  @write(findings.map(finding => (finding.game, hint.entry_for(finding))))
  prove is_written_in(findings, before, @paper)
  proof finishing.either_side_writes_the_same(told, subject, findings, before, @paper)
}

// Whether the sheet says more about this game than the open hint takes as known.
pub fn Round.is_underlined(self, game: Game) -> Bool {
  @hint_panel is :open(open) and grounds.is_underlined(open.found.basis, @paper, game)
}
