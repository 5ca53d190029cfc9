// Counts the placements that each unanswered question is holding up.
import ./fields { Key, Profile, Side }
import ./findings { Question }
import ./matching { Household, Named, Party, Who }
import ./requirements { Requirement }

// `alone` counts those that are waiting for nothing else, so this one answer would settle them.
pub data Tally { holds_up: Int = 0, alone: Int = 0 }

// A rescue can have millions of unanswered questions, which is more than a request can hold. So
// each party's are only kept in `tallies` until `rank` moves the best of them to `top`.
pub data Backlog {
  limit: Size,
  unknown: Int = 0,  // how many pairings are held up at all
  tallies: Map<Who, Map<Key, Tally>> = Map(),
  top: List<(Question, Tally)> = [],      // at most `limit`, with those that hold up the most first
  fields: Map<(Side, Key), Int> = Map(),  // A pairing counts once, however many were asked.
}

// The pairing is unknown, and one of its firm requirements is undecided for want of this answer.
spec fn is_held_up_by(
  requirements: [Requirement],
  household: Household,
  newcomers: [Party],
  question: Question,
) -> Bool {
  not household.suits(requirements, newcomers)
    and not household.rules_out(requirements, newcomers)
    and any requirement in requirements {
      requirement.strength == :firm
        and findings.is_waiting(household, requirement, newcomers, question)
    }
}

spec fn Backlog.count_for(self, question: Question) -> Int {
  of_party = @tallies.get(question.about) else return 0
  of_party.get(question.field)?.holds_up else 0
}

// Returns the firm requirements that could stand in these animals' way. The rest are met in a home
// about which nothing is known, with a housemate about whom nothing is known, and so in every home.
// That's most of them, and leaving them out is what makes it quick to try every pairing.
fn obstacles(requirements: [Requirement], newcomers: [Party]) -> List<Requirement> {
  claim every kept in result {
    kept.strength == :firm and any each in requirements { identical(each, kept) }
  }

  claim every household: Household {
    if household.rules_out(requirements, newcomers) { household.rules_out(result, newcomers) }
  }

  blank = Party { who: :home(Named { id: "", name: "" }), profile: Profile.blank() }
  anywhere = Household { home: blank, capacity: 0, pets: [blank], rescue_animals: [] }
  prove every household: Household {
    every requirement in requirements {
      if anywhere.is_met_for_group(requirement, newcomers) {
        not household.is_broken_for_group(requirement, newcomers)
      }
    }
  } by {
    if anywhere.is_met_for_group(requirement, newcomers) {
      matching.met_among_blanks_is_never_broken(requirement, newcomers, anywhere, household)
    }
  }

  requirements.filter(requirement => {
    requirement.strength == :firm and anywhere.truth(requirement, newcomers) != :yes
  })
}

// No answer can save a pairing that's already unsuitable.
fn holding_up(firm: [Requirement], household: Household, newcomers: [Party]) -> Set<Question> {
  proved require every requirement in firm { requirement.strength == :firm }
  claim every question in result { is_held_up_by(firm, household, newcomers, question) }

  var questions = Set<Question>()
  if household.verdict(firm, newcomers) != :unknown { return questions }

  for requirement in firm {
    findings.add_missing(edit questions, household, requirement, newcomers)
  }

  questions
}

// Counts the pairings of these newcomers with each of the households.
pub fn Backlog.add(
  edit self,
  requirements: [Requirement],
  households: [Household],
  newcomers: [Party],
) {
  claim every question: Question {
    @count_for(question) - (old self).count_for(question)
      <= households.count(household => is_held_up_by(requirements, household, newcomers, question))
  }

  firm = obstacles(requirements, newcomers)
  for at, household in households {
    invariant every question: Question {
      @count_for(question) - (old self).count_for(question)
        <= households[..at].count(each => is_held_up_by(requirements, each, newcomers, question))
    }

    @add_pairing(holding_up(firm, household, newcomers))
  }
}

fn Backlog.add_pairing(edit self, questions: Set<Question>) {
  claim every question: Question {
    @count_for(question)
      == (old self).count_for(question) + if questions.has(question) { 1 } else { 0 }
  }

  if questions.is_empty() { return }

  @unknown += 1
  var asked = Set<(Side, Key)>()
  for question in questions {
    @count(question, is_alone: questions.size == 1)
    asked.add((question.side(), question.field))
  }

  for field in asked { @fields.increment(field) }
}

fn Backlog.count(edit self, asked: Question, is_alone: Bool) {
  claim every question: Question {
    @count_for(question) == (old self).count_for(question) + if question == asked { 1 } else { 0 }
  }

  edit tally = @tallies.get_or_insert(asked.about, Map()).get_or_insert(asked.field, Tally {})
  tally.holds_up += 1
  if is_alone { tally.alone += 1 }
}

// Call this once every pairing that involves these parties has been added.
pub fn Backlog.rank(edit self, parties: [Party]) {
  for party in parties {
    of_party = @tallies.swap_remove(party.who) else continue
    for field, tally in of_party { @top.push((Question { about: party.who, field }, tally)) }
    @top.sort_by(((_, tally)) => (-tally.holds_up, -tally.alone))
    @top.truncate(@limit)
  }
}

pub fn Backlog.ranked_fields(self) -> List<((Side, Key), Int)> {
  @fields
    .map((field, count) => (field, count))
    .sorted_by(((_, count)) => -count)
    .first_items(@limit)
}
