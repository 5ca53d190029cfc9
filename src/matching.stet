// Whether a home suits some newcomers: one animal, or several that are bonded.
import json { Json }
import ./fields { Profile, Words }
import ./requirements { Requirement }
import ./truth { is_broken, is_filled_in, is_met, missing_answers_settle_nothing, Scene, Truth }

pub data Named { id: Text, name: Text }

// A pet has no id. It's known by its name, within its home.
pub data Pet { home: Text, name: Text }

pub type Who = animal(Named) | home(Named) | pet(Pet)
pub Who is Json { tag = :member("kind") }

// Anyone that questions are asked about.
pub data Party { who: Who, profile: Profile }

// Why a fosterer declined an animal, if they said. Matching gathers these without copying them.
pub type Reason = Frozen<Words>?

// A home, with everyone who counts as already there. `rescue_animals` are its fosters and, where
// those count, the animals that are offered to it.
pub data Household {
  home: Party,
  capacity: Size,
  pets: List<Party>,
  rescue_animals: List<Party>,
  declined: Map<Text, Reason> = Map(),  // by the animal's id
}

// These are in order, from best to worst.
pub type Verdict = suitable | unknown | unsuitable
pub Verdict is Json

pub fn Household.scene(self, animal: Party) -> Scene {
  // The code and its specs both make scenes, so only these claims would notice a mix-up.
  claim identical(result.animal, animal.profile) and identical(result.home, @home.profile)
  claim result.housemate is none

  Scene { animal: animal.profile, home: @home.profile, housemate: none }
}

pub fn Household.shared_scene(self, animal: Party, housemate: Party) -> Scene {
  claim identical(result.animal, animal.profile) and identical(result.home, @home.profile)
  claim result.housemate is some(found) and identical(found, housemate.profile)

  Scene { animal: animal.profile, home: @home.profile, housemate: housemate.profile }
}

pub fn Household.everyone(self) -> List<Party> { [@home] + @pets + @rescue_animals }

pub fn Household.has_room(self, newcomers: [Party]) -> Bool {
  @rescue_animals.size + newcomers.size <= @capacity
}

spec fn Household.has_declined(self, newcomers: [Party]) -> Bool {
  any newcomer in newcomers { newcomer.who is :animal(named) and @declined.has(named.id) }
}

spec fn Household.is_met_between(self, requirement: Requirement, a: Party, b: Party) -> Bool {
  is_met(requirement, @shared_scene(a, b)) and is_met(requirement, @shared_scene(b, a))
}

spec fn Household.is_broken_between(self, requirement: Requirement, a: Party, b: Party) -> Bool {
  is_broken(requirement, @shared_scene(a, b)) or is_broken(requirement, @shared_scene(b, a))
}

spec fn Household.is_met_for(self, requirement: Requirement, newcomer: Party) -> Bool {
  match requirement.scope {
    :home => is_met(requirement, @scene(newcomer))
    :housemate => (every pet in @pets { @is_met_between(requirement, newcomer, pet) })
      and every other in @rescue_animals { @is_met_between(requirement, newcomer, other) }
  }
}

spec fn Household.is_broken_for(self, requirement: Requirement, newcomer: Party) -> Bool {
  match requirement.scope {
    :home => is_broken(requirement, @scene(newcomer))
    :housemate => (any pet in @pets { @is_broken_between(requirement, newcomer, pet) })
      or any other in @rescue_animals { @is_broken_between(requirement, newcomer, other) }
  }
}

spec fn Household.is_met_within(self, requirement: Requirement, group: [Party]) -> Bool {
  every a in 0..group.size {
    every b in a + 1..group.size { @is_met_between(requirement, group[a], group[b]) }
  }
}

spec fn Household.is_broken_within(self, requirement: Requirement, group: [Party]) -> Bool {
  any a in 0..group.size {
    any b in a + 1..group.size { @is_broken_between(requirement, group[a], group[b]) }
  }
}

pub spec fn Household.is_met_for_group(self, requirement: Requirement, newcomers: [Party]) -> Bool {
  (every newcomer in newcomers { @is_met_for(requirement, newcomer) })
    and if requirement.applies_within_bond() { @is_met_within(requirement, newcomers) }
}

pub spec fn Household.is_broken_for_group(
  self,
  requirement: Requirement,
  newcomers: [Party],
) -> Bool {
  (any newcomer in newcomers { @is_broken_for(requirement, newcomer) })
    or (requirement.applies_within_bond() and @is_broken_within(requirement, newcomers))
}

fn both(a: Truth, b: Truth) -> Truth {
  if a == :no or b == :no { :no } else if a == :yes and b == :yes { :yes } else { :unknown }
}

fn Household.truth_among(
  self,
  requirement: Requirement,
  newcomer: Party,
  others: [Party],
) -> Truth {
  claim (result == :yes) == every other in others { @is_met_between(requirement, newcomer, other) }
  claim (result == :no) == any other in others { @is_broken_between(requirement, newcomer, other) }

  var truth = Truth.yes
  for other in others {
    truth = both(truth, @shared_scene(newcomer, other).truth(requirement))
    truth = both(truth, @shared_scene(other, newcomer).truth(requirement))
  }

  truth
}

fn Household.truth_for(self, requirement: Requirement, newcomer: Party) -> Truth {
  claim (result == :yes) == @is_met_for(requirement, newcomer)
  claim (result == :no) == @is_broken_for(requirement, newcomer)

  match requirement.scope {
    :home => @scene(newcomer).truth(requirement)
    :housemate => both(
      @truth_among(requirement, newcomer, @pets),
      @truth_among(requirement, newcomer, @rescue_animals),
    )
  }
}

fn Household.truth_within(self, requirement: Requirement, group: [Party]) -> Truth {
  claim (result == :yes) == @is_met_within(requirement, group)
  claim (result == :no) == @is_broken_within(requirement, group)

  var truth = Truth.yes
  for at, animal in group {
    invariant (truth == :yes) == every a in 0..at {
      every b in a + 1..group.size { @is_met_between(requirement, group[a], group[b]) }
    }

    invariant (truth == :no) == any a in 0..at {
      any b in a + 1..group.size { @is_broken_between(requirement, group[a], group[b]) }
    }

    truth = both(truth, @truth_among(requirement, animal, group[at + 1..]))
  }

  truth
}

// Whether a requirement would hold for everyone.
pub fn Household.truth(self, requirement: Requirement, newcomers: [Party]) -> Truth {
  claim (result == :yes) == @is_met_for_group(requirement, newcomers)
  claim (result == :no) == @is_broken_for_group(requirement, newcomers)

  var truth = Truth.yes
  for newcomer in newcomers { truth = both(truth, @truth_for(requirement, newcomer)) }
  prove (truth == :yes) == every newcomer in newcomers { @is_met_for(requirement, newcomer) }
  prove (truth == :no) == any newcomer in newcomers { @is_broken_for(requirement, newcomer) }

  if newcomers.size > 1 and requirement.applies_within_bond() {
    truth = both(truth, @truth_within(requirement, newcomers))
  }

  truth
}

pub spec fn Household.suits(self, requirements: [Requirement], newcomers: [Party]) -> Bool {
  @rescue_animals.size + newcomers.size <= @capacity
    and not @has_declined(newcomers)
    and every requirement in requirements {
      if requirement.strength == :firm { @is_met_for_group(requirement, newcomers) }
    }
}

pub spec fn Household.rules_out(self, requirements: [Requirement], newcomers: [Party]) -> Bool {
  @rescue_animals.size + newcomers.size > @capacity
    or @has_declined(newcomers)
    or any requirement in requirements {
      requirement.strength == :firm and @is_broken_for_group(requirement, newcomers)
    }
}

pub fn Household.verdict(self, requirements: [Requirement], newcomers: [Party]) -> Verdict {
  claim (result == :suitable) == @suits(requirements, newcomers)
  claim (result == :unsuitable) == @rules_out(requirements, newcomers)

  if not @has_room(newcomers) { return :unsuitable }
  for newcomer in newcomers {
    if newcomer.who is :animal(named) and @declined.has(named.id) { return :unsuitable }
  }

  var verdict = Verdict.suitable
  for requirement in requirements {
    if requirement.strength != :firm { continue }
    match @truth(requirement, newcomers) {
      :no => return :unsuitable
      :unknown => verdict = :unknown
      :yes => {}
    }
  }

  verdict
}

// A bond can't speak for the household. If a group is suitable, then any firm requirement that
// reads a field of the home would also have let each of them in unbonded, after those before it.
pub proof fn bonding_gets_nobody_past_the_household(
  requirements: [Requirement],
  household: Household,
  group: [Party],
  home_field: Str,
  arrived: Size,
  later: Household,
) {
  require household.verdict(requirements, group) == :suitable, arrived < group.size
  require identical(later.home, household.home), identical(later.pets, household.pets)
  require identical(later.rescue_animals, household.rescue_animals + group[..arrived])
  claim every requirement in requirements {
    if requirement.strength == :firm and requirement.reads(:home, home_field) {
      later.is_met_for(requirement, group[arrived])
    }
  }
}

spec fn are_filled_in(parties: [Party], fuller: [Party]) -> Bool {
  parties.size == fuller.size
    and every at in 0..parties.size { is_filled_in(parties[at].profile, fuller[at].profile) }
}

spec fn Household.is_filled_in(self, later: Household) -> Bool {
  later.capacity == @capacity
    and is_filled_in(@home.profile, later.home.profile)
    and are_filled_in(@pets, later.pets)
    and are_filled_in(@rescue_animals, later.rescue_animals)
}

proof fn stays_settled_among(
  requirement: Requirement,
  household: Household,
  a: Party,
  others: [Party],
  later: Household,
  a_later: Party,
  others_later: [Party],
) {
  require is_filled_in(household.home.profile, later.home.profile)
  require is_filled_in(a.profile, a_later.profile), are_filled_in(others, others_later)
  claim every at in 0..others.size {
    (if household.is_met_between(requirement, a, others[at]) {
      later.is_met_between(requirement, a_later, others_later[at])
    })
      and if household.is_broken_between(requirement, a, others[at]) {
        later.is_broken_between(requirement, a_later, others_later[at])
      }
  } by {
    spec (b, b_later) = (others[at], others_later[at])
    missing_answers_settle_nothing(
      requirement,
      household.shared_scene(a, b),
      later.shared_scene(a_later, b_later),
    )
    missing_answers_settle_nothing(
      requirement,
      household.shared_scene(b, a),
      later.shared_scene(b_later, a_later),
    )
  }
}

proof fn stays_settled_for(
  requirement: Requirement,
  household: Household,
  a: Party,
  later: Household,
  a_later: Party,
) {
  require household.is_filled_in(later), is_filled_in(a.profile, a_later.profile)
  claim if household.is_met_for(requirement, a) { later.is_met_for(requirement, a_later) }
  claim if household.is_broken_for(requirement, a) { later.is_broken_for(requirement, a_later) }

  missing_answers_settle_nothing(requirement, household.scene(a), later.scene(a_later))
  stays_settled_among(requirement, household, a, household.pets, later, a_later, later.pets)
  stays_settled_among(
    requirement, household, a, household.rescue_animals, later, a_later, later.rescue_animals,
  )
}

proof fn stays_settled_within(
  requirement: Requirement,
  household: Household,
  group: [Party],
  later: Household,
  group_later: [Party],
) {
  require is_filled_in(household.home.profile, later.home.profile),
    are_filled_in(group, group_later)
  claim if household.is_met_within(requirement, group) {
    later.is_met_within(requirement, group_later)
  }

  claim if household.is_broken_within(requirement, group) {
    later.is_broken_within(requirement, group_later)
  }

  prove every a in 0..group.size {
    every b in 0..group.size {
      (if household.is_met_between(requirement, group[a], group[b]) {
        later.is_met_between(requirement, group_later[a], group_later[b])
      })
        and if household.is_broken_between(requirement, group[a], group[b]) {
          later.is_broken_between(requirement, group_later[a], group_later[b])
        }
    }
  } by {
    stays_settled_among(requirement, household, group[a], group, later, group_later[a], group_later)
  }
}

// Nobody is placed on the strength of a gap in a profile, or turned down for one. However anyone's
// missing answers are filled in, and their new options are ticked, a suitable pairing stays
// suitable, and an unsuitable one stays so.
pub proof fn answering_never_overturns_a_verdict(
  requirements: [Requirement],
  household: Household,
  newcomers: [Party],
  later: Household,
  newcomers_later: [Party],
) {
  require household.is_filled_in(later), are_filled_in(newcomers, newcomers_later)
  require later.has_declined(newcomers_later) == household.has_declined(newcomers)
  claim if household.suits(requirements, newcomers) { later.suits(requirements, newcomers_later) }
  claim if household.rules_out(requirements, newcomers) {
    later.rules_out(requirements, newcomers_later)
  }

  prove every requirement in requirements {
    every at in 0..newcomers.size {
      (if household.is_met_for(requirement, newcomers[at]) {
        later.is_met_for(requirement, newcomers_later[at])
      })
        and if household.is_broken_for(requirement, newcomers[at]) {
          later.is_broken_for(requirement, newcomers_later[at])
        }
    }
  } by {
    stays_settled_for(requirement, household, newcomers[at], later, newcomers_later[at])
  }

  prove every requirement in requirements {
    (if household.is_met_within(requirement, newcomers) {
      later.is_met_within(requirement, newcomers_later)
    })
      and if household.is_broken_within(requirement, newcomers) {
        later.is_broken_within(requirement, newcomers_later)
      }
  } by {
    stays_settled_within(requirement, household, newcomers, later, newcomers_later)
  }
}

// What's met in a home about which nothing is known, with a pet about which nothing is known, isn't
// broken in any home.
pub proof fn met_among_blanks_is_never_broken(
  requirement: Requirement,
  newcomers: [Party],
  blank: Household,
  household: Household,
) {
  require blank.home.profile.answers.is_empty(),
    blank.pets.size == 1,
    blank.pets[0].profile.answers.is_empty()
  require blank.is_met_for_group(requirement, newcomers)
  claim not household.is_broken_for_group(requirement, newcomers)

  prove every newcomer in newcomers { not household.is_broken_for(requirement, newcomer) } by {
    missing_answers_settle_nothing(requirement, blank.scene(newcomer), household.scene(newcomer))
    if requirement.scope == :housemate {
      prove every other: Party { household.is_met_between(requirement, newcomer, other) } by {
        stays_settled_among(requirement, blank, newcomer, blank.pets, household, newcomer, [other])
      }
    }
  }

  stays_settled_within(requirement, blank, newcomers, household, newcomers)
}
