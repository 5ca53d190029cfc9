// Counts the placements that each unanswered question is holding up.
import ./fields { Key, Side }
import ./findings { Question }
import ./matching { Household, Named, Party }
import ./requirements { Requirement }

// `alone` counts those that are waiting for nothing else, so this one answer would settle them.
pub data Tally { holds_up: Int = 0, alone: Int = 0 }

pub data Backlog {
  unknown: Int = 0,  // how many pairings are held up at all
  questions: Map<Question, Tally> = Map(),
  fields: Map<(Side, Key), Int> = Map(),  // A pairing counts once, however many were asked.
}

// Returns the firm requirements that could stand in these animals' way. The rest are met in a home
// about which nothing is known, with a housemate about whom nothing is known, and so in every home.
// That's most of them, and leaving them out is what makes it quick to try every pairing.
fn obstacles(requirements: [Requirement], newcomers: [Party]) -> List<Requirement> {
  blank = Party { who: :home(Named { id: "", name: "" }), answers: Map() }
  anywhere = Household { home: blank, capacity: 0, pets: [blank], fosters: [] }
  requirements.filter(requirement => {
    requirement.strength == :firm and anywhere.truth(requirement, newcomers) != :yes
  })
}

// No answer can save a pairing that's already unsuitable.
fn holding_up(firm: [Requirement], household: Household, newcomers: [Party]) -> Set<Question> {
  var questions = Set<Question>()
  if household.verdict(firm, newcomers) != :unknown { return questions }

  for requirement in firm {
    findings.add_missing(edit questions, household, requirement, newcomers)
  }

  questions
}

// Counts the pairings of these newcomers with each of the households.
pub fn Backlog.add(
  edit self,
  requirements: [Requirement],
  households: [Household],
  newcomers: [Party],
) {
  firm = obstacles(requirements, newcomers)
  for household in households { @add_pairing(holding_up(firm, household, newcomers)) }
}

fn Backlog.add_pairing(edit self, questions: Set<Question>) {
  if questions.is_empty() { return }

  @unknown += 1
  var asked = Set<(Side, Key)>()
  for question in questions {
    edit tally = @questions.get_or_insert(question, Tally {})
    tally.holds_up += 1
    if questions.size == 1 { tally.alone += 1 }
    asked.add((question.side(), question.field))
  }

  for field in asked { @fields.increment(field) }
}

// Those that hold up the most come first.
pub fn Backlog.ranked_questions(self) -> List<(Question, Tally)> {
  @questions
    .map((question, tally) => (question, tally))
    .sorted_by(((_, tally)) => (-tally.holds_up, -tally.alone))
}

pub fn Backlog.ranked_fields(self) -> List<((Side, Key), Int)> {
  @fields.map((field, count) => (field, count)).sorted_by(((_, count)) => -count)
}
