// Tries repairs, and keeps those that help.
import random { Rng }
import ./layout { Layout }
import ./moves
import ./survey { Survey }

// The two layouts are of one design, and `after` has as many placed copies of every motif.
spec fn loses_nothing(before: Layout, after: Layout) -> Bool {
  identical(after.design, before.design)
    and every motif, count in after.unplaced { count <= before.unplaced[motif] }
}

// Returns true if the proposal was kept.
fn consider(edit survey: Survey, take proposal: Layout) -> Bool {
  proved require proposal.keeps_pins_of(survey.layout)

  // A repair is kept only if it lowers the flaw score.
  claim if result { survey.score < (old survey).score } else { identical(survey, old survey) }

  // The score is never lowered by easing the limits, or by leaving a motif off.
  claim identical(survey.inspector, (old survey).inspector)
  claim loses_nothing((old survey).layout, survey.layout)
  claim survey.layout.keeps_pins_of((old survey).layout)

  for motif, count in proposal.unplaced {
    if count > survey.layout.unplaced[motif] { return false }
  }

  better = survey.bettered_by(proposal) else return false
  survey = better
  true
}

pub data Outcome { survey: Survey, tried: Int, kept: Int }

// Stops early if no flaw is left.
pub fn improve(start: Survey, tries: Size, edit rng: Rng) -> Outcome {
  claim 0 <= result.kept <= result.tried <= tries
  claim result.survey.score <= start.score - result.kept
  claim if result.kept == 0 { identical(result.survey, start) }
  claim identical(result.survey.inspector, start.inspector)
  claim loses_nothing(start.layout, result.survey.layout)
  claim result.survey.layout.keeps_pins_of(start.layout)

  var survey = copy start, tried = 0, kept = 0
  while tried < tries and not survey.flaws.is_empty() {
    tried += 1
    proposal = moves.propose(survey, edit rng) else continue
    if consider(edit survey, proposal) { kept += 1 }
  }

  Outcome { survey, tried, kept }
}
