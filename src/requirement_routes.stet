// Coordinators define the requirements. Fosterers aren't shown them, so that they answer for their
// home as it is, and not to pass.
import error
import json { Json }
import server/http { Request, Response, Staff }
import server/verbs { Verbs }
import ./fields { Key }
import ./requirements { Requirement }
import ./state { database }

pub fn add_routes(edit router: http.Router<Text>) {
  router.read("GET /requirements", list)
  router.write("DELETE /requirements/:key", remove)

  // allow(mass-assignment): a coordinator chooses every part of a requirement.
  router.write("PUT /requirements/:key", define)
}

data RequirementsReply is Json { requirements: Map<Text, Requirement> }

fn list(_: Staff<Text>, request: Request) -> RequirementsReply {
  database.read(request, state => {
    RequirementsReply { requirements: state.requirements.all().to_map() }
  })
}

// This has the shape of any other error. The library's own can't name an option.
data Refusal is Json { error: Text, message: Text, field: Text }

fn refusal(field: Str, reason: Str) -> Response {
  http.json(400, json.encode(Refusal { error: "bad_request", message: "{field}: {reason}", field }))
}

fn define(caller: Staff<Text>, request: Request, key: Key, requirement: Requirement) -> Response {
  database.write(request, caller, (state, _) => {
    if state.bad_condition(requirement) is some(bad) { return refusal(bad.path, bad.flaw.reason()) }

    if requirement.ignores_its_housemate() and not requirement.any_housemate {
      return refusal(
        "scope",
        "it reads no field of a housemate, so it would be skipped in a home with no other animals. "
          + "Give it the scope home, or if that's meant, set any_housemate to true",
      )
    }

    if requirement.any_housemate and not requirement.ignores_its_housemate() {
      return refusal(
        "any_housemate",
        "is only for a housemate requirement that reads no field of a housemate",
      )
    }

    status: u16 = if state.requirements.has(key) { 200 } else { 201 }
    state.requirements.put(key, requirement)
    http.json_of(status, requirement)
  })
}

fn remove(caller: Staff<Text>, request: Request, key: Key) -> Response {
  database.write(request, caller, (state, _) => {
    _ = error.found(state.requirements.get(key))
    state.requirements.remove(key)
    http.empty(204)
  })
}
