// How a pairing is reported, and how pairings are ranked.
import json { Json }
import server/http
import ./fields { Field, Key, Name, Side }
import ./findings { Question }
import ./matching { Household, Party, Reason, Verdict, Who }
import ./requirements { Requirement, Strength }

pub type Outcome = broken | unknown

// An answer that a requirement is waiting for.
pub data Gap { about: Who, field: Key, new_options: List<Name>? }

// A requirement that isn't met. A list of pairings leaves out the last two fields, to stay small.
pub data Finding {
  requirement: Text,
  name: Text,
  strength: Strength,
  outcome: Outcome,
  concerns: List<Who>? = none,
  missing: List<Gap>? = none,
}

pub data Declined { id: Text, name: Text, reason: Reason }
pub Declined is Json { writes_null = true }

// `declined` is left out unless the home has declined one of the animals.
pub data Pairing is Json {
  home: Who,
  animals: List<Who>,
  verdict: Verdict,
  has_room: Bool,
  findings: List<Finding>,
  declined: List<Declined>?,
}

// Asks a list of placements or offers for just those with one verdict.
pub data Filter is http.Query { verdict: Verdict? = none }

pub fn Filter.allows(self, pairing: Pairing) -> Bool {
  @verdict is none or @verdict == some(pairing.verdict)
}

// `requirements` are by their keys.
pub fn summary(
  requirements: Map<Text, Requirement>,
  household: Household,
  newcomers: [Party],
) -> Pairing {
  claim (result.verdict == :suitable) == household.suits(requirements.values(), newcomers)
  claim (result.verdict == :unsuitable) == household.rules_out(requirements.values(), newcomers)

  unmet = requirements.filter_map((key, requirement) => {
    outcome: Outcome = match household.truth(requirement, newcomers) {
      :yes => return none
      :no => :broken
      :unknown => :unknown
    }

    Finding { requirement: key, name: requirement.name, strength: requirement.strength, outcome }
  })

  declined = newcomers.filter_map(newcomer => {
    :animal(named) = newcomer.who else return none
    Declined { id: named.id, name: named.name, reason: try household.declined.get(named.id) }
  })

  Pairing {
    home: household.home.who,
    animals: newcomers.map(newcomer => newcomer.who),
    verdict: household.verdict(requirements.values(), newcomers),
    has_room: household.has_room(newcomers),
    findings: unmet,
    declined: if declined.is_empty() { none } else { declined },
  }
}

pub fn in_full(
  requirements: Map<Text, Requirement>,
  household: Household,
  newcomers: [Party],
  find: fn(Side, Key) -> Field?,
) -> Pairing {
  claim (result.verdict == :suitable) == household.suits(requirements.values(), newcomers)
  claim (result.verdict == :unsuitable) == household.rules_out(requirements.values(), newcomers)

  var pairing = summary(requirements, household, newcomers)
  parties = household.everyone() + newcomers
  for edit finding in pairing.findings {
    requirement =
      requirements.get(finding.requirement) else panic("a finding is about one of these")
    var missing = Set<Question>()
    if finding.outcome == :unknown {
      findings.add_missing(edit missing, household, requirement, newcomers)
    }

    finding.concerns = findings.concerned(household, requirement, newcomers)
    finding.missing = missing.map(asked => Gap {
      about: asked.about,
      field: asked.field,
      new_options: asked.new_options(parties, find),
    })
  }

  pairing
}

// A lower rank is a better match.
pub data Rank { verdict: Verdict, broken_preferences: Int = 0, unknown_preferences: Int = 0 }

pub fn Rank.new(requirements: [Requirement], household: Household, newcomers: [Party]) -> Rank {
  var rank = Rank { verdict: household.verdict(requirements, newcomers) }
  for requirement in requirements {
    if requirement.strength != :preferred { continue }
    match household.truth(requirement, newcomers) {
      :no => rank.broken_preferences += 1
      :unknown => rank.unknown_preferences += 1
      :yes => {}
    }
  }

  rank
}

pub fn Rank.sort_key(self) -> (Int, Int, Int) {
  (Int(@verdict), @broken_preferences, @unknown_preferences)
}
