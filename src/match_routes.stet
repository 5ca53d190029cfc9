// Coordinators look for homes for an animal, or animals for a home.
import error
import json { Json }
import server/http { Request, Staff }
import server/verbs { Verbs }
import ./access
import ./matching { Verdict }
import ./paging { PageSize }
import ./pairings { Pairing, Rank }
import ./rescue
import ./state { database }

pub fn add_routes(edit router: http.Router<Text>) {
  router.read("GET /animals/:id/matches", for_animal)
  router.read("GET /animals/:id/matches/:home", explain)
  router.read("GET /homes/:id/matches", for_home)
}

data Wanted is http.Query { verdict: Verdict? = none, offset: Size = 0, limit: PageSize = 50 }

// The counts are of all the pairings, whichever were asked for.
data Matches is Json { suitable: Int, unknown: Int, unsuitable: Int, items: List<Pairing> }

// Lists the best first. `describe` is given a position in `ranks`.
fn Matches.new(ranks: [Rank], wanted: Wanted, describe: fn(Int) -> Pairing) -> Matches {
  var order = List.filled_by(ranks.size, at => at)
  if wanted.verdict is some(verdict) { order.retain(at => ranks[at].verdict == verdict) }
  order.sort_by(at => ranks[at].sort_key())
  Matches {
    suitable: ranks.count(rank => rank.verdict == :suitable),
    unknown: ranks.count(rank => rank.verdict == :unknown),
    unsuitable: ranks.count(rank => rank.verdict == :unsuitable),
    items: order[min(wanted.offset, order.size)..].first_items(wanted.limit)
      .map(at => describe(at)),
  }
}

fn for_animal(caller: Staff<Text>, request: Request, id: Str, wanted: Wanted) -> Matches {
  database.read(request, state => {
    group = error.found(rescue.group_of(state, id))
    (viewer, homes) = (access.as_staff(caller), state.homes.all().keys())
    by_key = state.requirements.all().to_map()
    requirements = by_key.values()

    // Each household is gathered as it's needed, since a request can't hold all of their declines.
    ranks = homes.map(home => {
      household = rescue.known_household(state, viewer, home, without: group.id)
      Rank(requirements, household, group.animals)
    })

    Matches(ranks, wanted, at => {
      household = rescue.known_household(state, viewer, homes[at], without: group.id)
      pairings.summary(by_key, household, group.animals)
    })
  })
}

fn for_home(caller: Staff<Text>, request: Request, id: Str, wanted: Wanted) -> Matches {
  database.read(request, state => {
    household = error.found(rescue.household(state, access.as_staff(caller), id))
    groups = rescue.waiting_groups(state)
    by_key = state.requirements.all().to_map()
    requirements = by_key.values()
    ranks = groups.map(group => Rank(requirements, household, group.animals))
    Matches(ranks, wanted, at => pairings.summary(by_key, household, groups[at].animals))
  })
}

fn explain(caller: Staff<Text>, request: Request, id: Str, home: Str) -> Pairing {
  database.read(request, state => {
    group = error.found(rescue.group_of(state, id))
    household =
      error.found(rescue.household(state, access.as_staff(caller), home, without: group.id))
    rescue.pairing(state, household, group)
  })
}
