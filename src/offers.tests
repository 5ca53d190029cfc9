// Runs drawn sequences of offers, answers and edits on the real server, beside a plain model.
import random
import server/scenarios { kill, Reply, start }
import ./scenes { accept, bond, Cast, decline, offer, place, texts_at, with_cast }

with scenarios

type Who = rex | bo | pip | tom  // Rex chases cats, and Tom is one.
type Where = ann | ben

type Action =
  | offer
  | place
  | accept
  | decline
  | withdraw
  | end
  | take_back
  | bond
  | unbond
  | resize
  | crash

// An offer or a placement.
data Link { home: Where, id: Text }

data Model {
  room: List<Int> = [2, 2],
  partners: Map<Who, Set<Who>> = Map.of(Who.all, who => (who, Set.of([who]))),
  placed: Map<Who, Link> = Map(),
  offered: Map<Who, Link> = Map(),
  declined: List<(Where, Who)> = [],  // oldest first
}

fn Model.group(self, who: Who) -> List<Who> { Who.all.filter(each => @partners[who].has(each)) }
fn Model.is_free(self, who: Who) -> Bool { not @placed.has(who) and not @offered.has(who) }

fn Model.suits(self, who: Who, home: Where) -> Bool {
  coming = @group(who)
  there = Who.all.filter(each => {
    not coming.has(each) and (@placed.get(each)?.home == home or @offered.get(each)?.home == home)
  })

  coming.size + there.size <= @room[Int(home)]
    and not (coming.has(:rex) and there.has(:tom))
    and not (coming.has(:tom) and there.has(:rex))
    and not coming.any(each => @declined.has((home, each)))
}

fn Model.close_offer(edit self, who: Who) {
  for each in @group(who) { _ = @offered.swap_remove(each) }
}

fn Cast.id(self, who: Who) -> Text { [@rex, @bo, @pip, @tom][Int(who)] }

// Returns the error's code if it's a 409, or else the status.
fn outcome(reply: Reply) -> Text {
  if reply.status() == 409 { reply.text_at("error") } else { "{reply.status()}" }
}

// Reads the id of the group's new placement, which has to differ from its last.
fn Model.arrive(edit self, cast: Cast, who: Who, home: Where) {
  (group, listed) = (@group(who), cast.root.get("/placements"))
  at = texts_at(listed, "items", "animals.0.id").words().list().find(cast.id(group[0]))
    else panic("it was just placed")
  id = listed.text_at("items.{at}.id")
  expect @placed.get(who)?.id != some(id)
  for each in group { @placed[each] = Link { home, id } }
  @close_offer(who)
}

fn Model.step(edit self, cast: Cast, action: Action, who: Who, other: Who, home: Where) {
  (root, fosterer) = (cast.root, [cast.ann, cast.ben][Int(home)])
  (animal, home_id) = (cast.id(who), [cast.anns, cast.bens][Int(home)])
  (placed, offered, suits) = (@placed.get(who), @offered.get(who), @suits(who, home))
  (offer_id, is_own) = (offered?.id else "closed", offered?.home == home)
  match action {
    :offer => {
      reply = offer(root, animal, home_id)
      expect outcome(reply)
        == if offered is not none {
          "offered"
        } else if placed?.home == home {
          "placed"
        } else if suits {
          "201"
        } else {
          "not_suitable"
        }

      if reply.status() != 201 { return }
      for each in @group(who) { @offered[each] = Link { home, id: reply.text_at("id") } }
    }
    :place => {
      reply = place(root, animal, home_id)
      expect outcome(reply)
        == if offered is not none and not is_own {
          "offered"
        } else if placed is not none and not is_own {
          "placed"
        } else if suits {
          "201"
        } else {
          "not_suitable"
        }

      if reply.status() == 201 { @arrive(cast, who, home) }
    }
    :accept => {
      expect outcome(accept(fosterer, offer_id))
        == if not is_own { "404" } else if suits { "204" } else { "not_suitable" }
      if is_own and suits { @arrive(cast, who, home) }
    }
    :decline => {
      expect decline(fosterer, offer_id).status() == if is_own { 204 } else { 404 }
      if not is_own { return }
      @declined.append(@group(who).map(each => (home, each)))
      @close_offer(who)
    }
    :withdraw => {
      expect root.delete("/offers/{offer_id}").status() == if offered is none { 404 } else { 204 }
      @close_offer(who)
    }
    :end => {
      expect root.delete("/placements/{(placed else return).id}").status() == 204
      for each in @group(who) { _ = @placed.swap_remove(each) }
    }
    :take_back => {
      expect fosterer.delete("/home/declined/{animal}").status()
        == if @declined.has((home, who)) { 204 } else { 404 }
      @declined.retain(each => each != (home, who))
    }
    :bond => {
      joined = @partners[who].union(@partners[other])
      if joined.size == 1 { return }
      are_free = @is_free(who) and @is_free(other)
      expect bond(root, joined.map(each => cast.id(each))).status()
        == if are_free { 201 } else { 409 }
      if not are_free { return }
      for each in joined { @partners[each] = joined }
    }
    :unbond => {
      expect root.delete("/animals/{animal}/bond").status() == if @is_free(who) { 204 } else { 409 }
      if not @is_free(who) { return }
      for someone in Who.all {
        @partners[someone].retain(each => (each == who) == (someone == who))
      }
    }
    :resize => {
      fits = @placed.count((_, link) => link.home == home) <= Int(other)
      expect fosterer.patch("/home", "\{\"capacity\":{Int(other)}}").status()
        == if fits { 200 } else { 409 }
      if fits { @room[Int(home)] = Int(other) }
    }
    :crash => {
      kill()
      start([])
    }
  }
}

fn Model.check(self, cast: Cast) {
  for who in Who.all {
    (placed, offered) = cast.whereabouts(cast.id(who))
    expect Where.from_name(placed) == @placed.get(who)?.home
    expect Where.from_name(offered) == @offered.get(who)?.home
  }

  for at, fosterer in [cast.ann, cast.ben] {
    declined = @declined.filter(((home, _)) => Int(home) == at).map(((_, who)) => cast.id(who))
    expect texts_at(fosterer.get("/home/offers"), "declined", "id") == declined.join(" ")
  }
}

test "offers, answers and moves agree with a plain model" (seed: u64) {
  set_time_limit(120s)
  actions = Action.all[..] + [Action.offer, :offer, :offer, :accept, :accept, :decline, :take_back]
  with_cast(cast => {
    var rng = random.new(seed), model = Model {}
    for _ in 0..80 {
      (who, other) = (Who.all[rng.below(4)], Who.all[rng.below(4)])
      model.step(cast, actions[rng.below(actions.size)], who, other, Where.all[rng.below(2)])
      model.check(cast)
    }
  })
}
