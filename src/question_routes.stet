// Names the unanswered questions that are holding up the most placements.
import error
import json { Json }
import server/http { Request, SignedIn, Staff }
import server/verbs { Verbs }
import ./access { Viewer }
import ./backlog { Backlog, Tally }
import ./fields { Name, Side }
import ./findings { Question }
import ./matching { Who }
import ./paging { PageSize }
import ./requirements { Requirement }
import ./rescue
import ./state { database, State }

pub fn add_routes(edit router: http.Router<Text>) {
  // These try every pairing, which takes seconds in a large rescue, so they give way to other work.
  router.with(http.Options { slow: :cut }, group => {
    group.read("GET /questions", for_rescue)
    group.read("GET /home/questions", for_own_home)
  })
}

// More would hold more residents' tallies at once, and fewer would redo more of each group's work.
const homes_at_once = 20

fn backlog_for(state: State, viewer: Viewer, limit: Size) -> Backlog {
  (requirements, groups) = (state.requirements.all().values(), rescue.waiting_groups(state))

  // An offered animal may also be a foster in another home, so it's ranked after all of them.
  offered = state.offers.all().keys().flat_map(id => rescue.group(state, id).animals)
  ranked_last = Set.of(offered.map(animal => animal.who))

  var found = Backlog { limit }
  for ids in state.homes.all().keys().chunks(homes_at_once) {
    batch = ids.map(id => rescue.known_household(state, viewer, id))
    for group in groups { found.add(requirements, batch, group.animals) }
    for id in ids { add_spoken_for(edit found, state, viewer, requirements, id) }
    for household in batch {
      found.rank(household.everyone().filter(party => not ranked_last.has(party.who)))
    }
  }

  for group in groups { found.rank(group.animals) }
  found.rank(offered)
  found
}

// A group that's placed or offered counts with that home alone, or with both if it's moving.
fn add_spoken_for(
  edit found: Backlog,
  state: State,
  viewer: Viewer,
  requirements: [Requirement],
  home_id: Str,
) {
  for id in state.groups_in(home_id) {
    household = rescue.around_placement(state, viewer, home_id, id)
    found.add(requirements, [household], rescue.group(state, id).animals)
  }

  for id in state.groups_offered_to(home_id) {
    household = rescue.around_offer(state, viewer, home_id, id)
    found.add(requirements, [household], rescue.group(state, id).animals)
  }
}

fn wording(state: State, side: Side, key: Str) -> Text {
  state.field(side, key)?.question else panic("a field is never removed")
}

data Wanted is http.Query { limit: PageSize = 20 }

data QuestionReply {
  about: Who,
  field: Text,
  question: Text,
  new_options: List<Name>?,
  holds_up: Int,
  alone: Int,
}

fn QuestionReply.new(state: State, viewer: Viewer, asked: Question, tally: Tally) -> QuestionReply {
  Tally { holds_up, alone } = tally
  question = wording(state, asked.side(), asked.field)
  new_options = rescue.new_options(state, viewer, asked)
  QuestionReply { about: asked.about, field: asked.field, question, new_options, holds_up, alone }
}

data FieldReply { side: Side, field: Text, question: Text, holds_up: Int }

data RescueReply is Json { unknown: Int, questions: List<QuestionReply>, fields: List<FieldReply> }

fn for_rescue(caller: Staff<Text>, request: Request, wanted: Wanted) -> RescueReply {
  database.read(request, state => {
    viewer = access.as_staff(caller)
    found = backlog_for(state, viewer, wanted.limit)
    RescueReply {
      unknown: found.unknown,
      questions: found.top.map(
        ((question, tally)) => QuestionReply(state, viewer, question, tally)
      ),
      fields: found.ranked_fields().map((((side, key), holds_up)) => {
        FieldReply { side, field: key, question: wording(state, side, key), holds_up }
      }),
    }
  })
}

// Anyone can join, so there are no counts here, which would tell them about the rescue's animals.
data OwnQuestion { about: Who, field: Text, question: Text, new_options: List<Name>? }
data HomeReply is Json { questions: List<OwnQuestion> }

// Questions about the rescue's animals are for coordinators to answer, so those are left out.
fn for_own_home(caller: SignedIn<Text>, request: Request, wanted: Wanted) -> HomeReply {
  database.read(request, state => {
    viewer = access.as_member(caller)
    household = error.found(rescue.household(state, viewer, caller.id))
    (requirements, households) = (state.requirements.all().values(), [household])
    var found = Backlog { limit: wanted.limit }
    for group in rescue.waiting_groups(state) { found.add(requirements, households, group.animals) }
    add_spoken_for(edit found, state, viewer, requirements, caller.id)

    found.rank([household.home] + household.pets)

    HomeReply {
      questions: found.top.map(((asked, _)) => {
        question = wording(state, asked.side(), asked.field)
        new_options = rescue.new_options(state, viewer, asked)
        OwnQuestion { about: asked.about, field: asked.field, question, new_options }
      }),
    }
  })
}
