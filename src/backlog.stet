// Counts the placements that each unanswered question is holding up.
import ./fields { Key, Side }
import ./findings { Question }
import ./matching { Household, Party }
import ./requirements { Requirement }

// `alone` counts those that are waiting for nothing else, so this one answer would settle them.
pub data Tally { holds_up: Int = 0, alone: Int = 0 }

pub data Backlog {
  unknown: Int = 0,  // how many pairings are held up at all
  questions: Map<Question, Tally> = Map(),
  fields: Map<(Side, Key), Int> = Map(),  // A pairing counts once, however many were asked.
}

// No answer can save a pairing that's already unsuitable, and a preference never holds one up.
fn holding_up(
  requirements: [Requirement],
  household: Household,
  newcomers: [Party],
) -> Set<Question> {
  var questions = Set<Question>()
  if household.verdict(requirements, newcomers) != :unknown { return questions }

  for requirement in requirements {
    if requirement.strength == :firm {
      findings.add_missing(edit questions, household, requirement, newcomers)
    }
  }

  questions
}

pub fn Backlog.add_pairing(
  edit self,
  requirements: [Requirement],
  household: Household,
  newcomers: [Party],
) {
  questions = holding_up(requirements, household, newcomers)
  if questions.is_empty() { return }

  @unknown += 1
  var asked = Set<(Side, Key)>()
  for question in questions {
    edit tally = @questions.get_or_insert(question, Tally {})
    tally.holds_up += 1
    if questions.size == 1 { tally.alone += 1 }
    asked.add((question.side(), question.field))
  }

  for field in asked { @fields.increment(field) }
}

// Those that hold up the most come first.
pub fn Backlog.ranked_questions(self) -> List<(Question, Tally)> {
  @questions
    .map((question, tally) => (question, tally))
    .sorted_by(((_, tally)) => (-tally.holds_up, -tally.alone))
}

pub fn Backlog.ranked_fields(self) -> List<((Side, Key), Int)> {
  @fields.map((field, count) => (field, count)).sorted_by(((_, count)) => -count)
}
