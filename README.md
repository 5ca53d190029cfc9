# Two-Sided Foster Profiles

This HTTP service helps an animal rescue find foster homes that suit everyone in the house.
Coordinators write the questions that are asked about animals and homes, and the requirements that
link them. Fosterers answer for their own homes and pets. The service judges each pairing, names the
unanswered questions that hold up the most placements, and only places an animal where it's suitable.

## Running it

    stet build
    ADMIN_NAME=root ADMIN_PASSWORD='a long password' tmp/main

It listens on `HOST` and `PORT` (127.0.0.1:8080), and keeps its data in the folder `DATA` (data/). The
first start creates the admin, who is also a coordinator. Anyone else may join as a fosterer.

## Matching and placing

Run this in another shell, against a new server. It defines two fields and a requirement, and enters a
dog that jumps and a home with room for him.

```sh
api() { curl -s -X "$2" "127.0.0.1:8080$3" -H "Authorization: Bearer $1" ${4:+--json} ${4:+"$4"}; echo; }
get() { python3 -c "import json, sys; print(json.load(sys.stdin)['$1'])"; }
root=$(curl -s 127.0.0.1:8080/login --json '{"name": "root", "password": "a long password"}' | get token)
ann=$(curl -s 127.0.0.1:8080/join --json '{"name": "ann", "password": "another password"}' | get token)

api $root PUT /fields/animal/jumper '{"question": "Does it jump fences?", "kind": "yes_no"}'
api $root PUT /fields/home/fence_cm '{"question": "How tall is your fence?", "kind": "number"}'
api $root PUT /requirements/fence '{
  "name": "A jumper needs a tall fence", "strength": "firm", "scope": "home",
  "when":  [{"field": "animal.jumper", "test": "equals", "to": {"value": true}}],
  "needs": [{"field": "home.fence_cm", "test": "at_least", "to": {"value": 180}}]}'

rex=$(api $root POST /animals '{"name": "Rex", "answers": {"jumper": true}}' | get id)
home=$(api $ann PUT /home '{"name": "Ann", "capacity": 1, "pets": {}}' | get id)
api $root GET /animals/$rex/matches
api $root GET /questions
```

Each `PUT` replies with what it saved. The last two replies, with their ids left out, say that the
pairing is unknown, and that Ann's fence is all that it's waiting for:

```json
{"suitable": 0, "unknown": 1, "unsuitable": 0, "items": [
  {"home": {"kind": "home", "id": "…", "name": "Ann"},
   "animals": [{"kind": "animal", "id": "…", "name": "Rex"}], "verdict": "unknown", "has_room": true,
   "findings": [{"requirement": "fence", "name": "A jumper needs a tall fence", "strength": "firm",
                 "outcome": "unknown"}]}]}

{"unknown": 1,
 "questions": [{"about": {"kind": "home", "id": "…", "name": "Ann"}, "field": "fence_cm",
                "question": "How tall is your fence?", "holds_up": 1, "alone": 1}],
 "fields": [{"side": "home", "field": "fence_cm", "question": "How tall is your fence?", "holds_up": 1}]}
```

Now Ann answers, the coordinator offers her Rex, and she accepts.

```sh
api $ann PATCH /home '{"answers": {"fence_cm": 200}}'
offer=$(api $root POST /offers '{"animal": "'$rex'", "home": "'$home'"}' | get id)
api $ann POST /home/offers/$offer/accept
api $root GET /placements
```

The `PATCH` replies with her home, the accept with an empty 204, and the list with the placement:

```json
{"items": [{"id": "…", "since": "…", "home": {"kind": "home", "id": "…", "name": "Ann"},
            "animals": [{"kind": "animal", "id": "…", "name": "Rex"}],
            "verdict": "suitable", "has_room": true, "findings": []}], "next": null}
```

A pairing is **suitable** if the home has room, hasn't declined the animal, and the answers meet every
firm requirement. It's **unsuitable** if one of those fails, and **unknown** while a firm requirement is
waiting for an answer. Bonded animals are judged, offered and placed as one group.

- **Only a suitable pairing can be offered or placed.** Any other gets 409 with the reasons.
  `POST /placements` places a group at once, as after a yes by phone, and closes its offer.
- **An offer holds the place, and doesn't expire.** Its animals count as already in that home whenever
  another group is matched, offered or placed there. The fosterer may still edit their home, so an accept
  judges it again.
- **A placement stays when later edits make it unsuitable or unknown.** Check
  `GET /placements?verdict=unsuitable` and `?verdict=unknown` for trouble.
- **A decline stands for each of the animals,** however they're later bonded, until that fosterer takes
  it back.
- **To move a placed group, offer it to another home.** It counts in both homes until it's accepted. So
  two full homes can't swap by offers until a placement ends or a capacity is raised.

## Fields and requirements

| Kind of field | Its answer | Its tests |
|-|-|-|
| `yes_no` | `true` or `false` | `equals`, `not_equals` |
| `number` | A number, with up to two decimal places | Those, and `at_least`, `at_most`, `more_than`, `less_than` |
| `choice` | One of its `options` | `equals`, `not_equals`, `any_of`, `none_of` |
| `choices` | A list of its `options`, where `[]` means none | `any_of`, `none_of`, `all_of` |
| `text` | Free text, for people to read | |

A requirement says that if all of `when` hold, then all of `needs` must. With `"rules_out": true` in
place of `needs`, they must not all hold. It's `firm`, or else `preferred`, which only ranks matches. A
condition reads a field of the `animal`, the `home` or a `housemate`, and compares it `to` a `value` or
to another field, as in `"to": {"field": "home.max_kg"}`. `all_of` holds if its field has every option
in `to`, so for "dogs and cats", use `any_of`.

The scope `home` checks each newcomer against the home. The scope `housemate` checks it against each pet
and foster there, both ways round, so this keeps a chaser from a cat's home and a cat from a chaser's:

```json
{"name": "No chasers with a cat", "strength": "firm", "scope": "housemate",
 "when": [{"field": "housemate.species", "test": "equals", "to": {"value": "cat"}},
          {"field": "animal.chases_cats", "test": "equals", "to": {"value": true}}],
 "rules_out": true}
```

Such a requirement is skipped in a home with no other animals. So one that reads no housemate gets 400,
unless `"any_housemate": true` says that this is meant, as for "must be the only animal".

A condition that reads a missing answer is undecided, even if no answer could fail it. If `home.skills`
has to be `all_of` `animal.care`, an animal that needs no care still waits for the home's skills. To
spare it that, add a `when` that `animal.care` is `any_of` the field `animal.care`.

### Changing a field

- **Old answers stand for a reworded question,** as from cm to inches. Use a new key for a new meaning.
- **A `choices` answer says nothing about a later option.** If you add "snake", a snake is unknown for a
  home that had listed the species it refuses. The question is asked again, with its `new_options`.
  Sending an answer again settles them, so **a form should only send the answers that it has just shown.**
- **A single `choice` answer isn't reopened by a new option.** A home whose one refusal is "dog" will
  suit a snake.
- **A requirement's `value` never gains an option.** One that applies to `["meds"]` skips an animal that
  only needs something newer, until you add that to the list.
- Two fields that a requirement compares need the same options, in any order, so an option that's added to
  either is added to both.

## Bonds and litters

**A bond is your word that its animals get along.** A `housemate` requirement is only checked between
them if it reads a field of the home, as "two dogs need `home.two_dogs_ok`" does. So a chaser that's
bonded with a cat can be placed with it.

To enter a litter, enter one animal, copy it, and patch whatever differs. Each copy has the original's
answers, and no home, offer or declines. If one of those answers has new options, send it again first,
or each copy may be asked about it.

With `"bonded": true`, the copies join the original's bond. **A bonded copy is taken to get along with
its bond, however it's then patched.** A placed or offered animal can't be bonded, so copy it without
`bonded`, and then bond the copies to each other.

## Routes

Send the `token` from joining or logging in as a bearer token. A `PATCH` changes only what it names, and
a null takes back an answer or removes a pet. Lists of animals, homes, placements, offers and members
take `limit`, and `from`, which is the last page's `next`. An error is `{error, message}`, with a `field`
if one is at fault. A write can be retried safely under an `idempotency-key` header.

| For everyone | |
|-|-|
| `POST /join`, `/login`, `/logout` | The first two take `{name, password}` |
| `PUT /me/password` | `{password, new_password}` gives a new `token` |
| `DELETE /me` | It needs `{password}`, unless the login was in the last ten minutes |
| `GET /fields` | The questions, by side and key |
| `GET`, `PUT`, `PATCH /home` | `{name, capacity, answers, pets}`. `pets` has each pet's answers to the animal fields, by its name |
| `GET /home/questions` | What they could answer, most useful first |
| `GET /home/offers` | Their open `offers`, and the animals they've `declined` |
| `POST /home/offers/:id/accept`, `/decline` | A decline may have a `{reason}` |
| `DELETE /home/declined/:animal` | Takes back a decline |

| For coordinators | |
|-|-|
| `PUT /fields/:side/:key` | `{question, kind, options, retired}`, for the side `animal` or `home` |
| `GET /requirements`; `PUT`, `DELETE /requirements/:key` | See above |
| `GET`, `POST /animals`; `GET`, `PATCH`, `DELETE /animals/:id` | `{name, answers}`. A reply also has `bonded_with`, `home` and `offered_to` |
| `POST /animals/:id/copies` | `{names, bonded}` makes a copy for each of 1 to 29 names |
| `POST /bonds`; `DELETE /animals/:id/bond` | The first takes `{animals: [ids]}`, and the second unbonds one |
| `GET /homes`, `/homes/:id` | A home's id is its fosterer's |
| `GET /animals/:id/matches`, `/homes/:id/matches` | The pairings, best first. Takes `verdict`, `offset` and `limit` |
| `GET /animals/:id/matches/:home` | One pairing, with whom each finding `concerns`, and what's `missing` |
| `GET /questions` | The top `limit` questions. `holds_up` counts unknown pairings, and `alone` those that wait for nothing else |
| `GET`, `POST /placements`; `DELETE /placements/:id` | `{animal, home}`. The list takes `verdict` |
| `GET`, `POST /offers`; `DELETE /offers/:id` | The same, with a `note` |
| `GET /members`; `PUT /members/:id/role`; `DELETE /members/:id` | `{role}` is `fosterer`, `coordinator` or `admin` |

NOTES.md has the limits and the finer rules.

## Passwords and admins

Changing a password ends that member's earlier tokens, so if the reply is lost, log in with the new one.
A `new_password` that's the same as the old one also ends them, and the password goes on working.
Whoever else has a password can change it too, so change a leaked one quickly.

**Nobody can set another's password.** A fosterer who has lost theirs joins under a new name and fills in
their home again. A coordinator offers their animals to the new home, and once they've moved, removes
the old account. Its declines go with it.

**To shut out an admin,** or replace a lost admin password, restart with a new `ADMIN_NAME` and
`ADMIN_PASSWORD`. Choose a name that no member has and that has never been an `ADMIN_NAME`, or no admin
is added. Only that admin can remove or demote another. Remove the old one, or demote them while their
home has fosters, and look in `GET /members` for anyone whom they promoted. If the named admin leaves,
change `ADMIN_NAME`, since anyone may then join under their name, and any admin could promote them.

## What a stranger can do

Anyone may join without approval, and edit their home as often as they like.

- **They can fill the 2,000 places for homes,** at 600 accounts an hour from one address. A real
  fosterer's new home then gets 409.
- **They can make `GET /questions` time out,** with enough homes that list 30 pets and no answers.
- **They can fill the memory,** since each edit with an `idempotency-key` keeps its reply for a day. One
  account's kept replies took 70% of a 512 MB server's memory. About a dozen more made a real fosterer's
  edit get 507, and removing them may not end that at once.

Find such accounts in `GET /homes` and `GET /members`, and remove them. That frees their homes' places at
once, but only a proxy in front of `POST /join` can stop them from joining again.

**Keep anything secret out of firm requirements.** No reply shows a fosterer a requirement or an answer
of the rescue's animals. But they can edit their home, and watch which questions are listed and whether
an accept works. If a 23.5 kg dog is offered, an accept may fail at a `max_kg` of 23.49 and work at 23.5.
So they may work out what a firm requirement asks for, the answers that it reads of any animal that's
waiting, offered to them or placed with them, the size of a bond, and roughly how many animals wait for
each answer. **They may also find the answers that get an accept through,** so look at a home's answers
before you hand an animal over.

## Upgrading

**Take a backup first.** An earlier version may not start on data that has offers, declines, a `choices`
field that has gained an option, or a requirement with `any_housemate` true.

Answers from a version that didn't track new options count as given for all the options that their
fields had at the upgrade. Ask about any option that was added before then yourself.

**Afterwards, save each requirement again,** by taking it from `GET /requirements` and putting it back.
Earlier versions accepted three mistakes. Each now gets 400, but applies as it did until you mend it:
- If it compares fields whose options differ, as with "dog" and "Dog", a dog can suit a home that refused
  dogs. Add the option that the error names, or compare other fields.
- If its scope is `housemate` but it reads no housemate, give it the scope `home`, or `any_housemate`.
- If it asks a single `choice` for `all_of`, use `any_of`.

Then look at `GET /placements`, since a mended requirement can show that one isn't suitable.

## What's proved

`stet prove` shows that these hold for every input, trusting the libraries for storage and sign-in.
Nothing rechecks what an earlier version saved.

- A verdict is as described above. Each condition reads the right answers and compares them as its test
  says, and no pet, foster, bonded animal or decline is overlooked.
- However missing answers and new options are filled in, a suitable pairing stays suitable, and an
  unsuitable one stays unsuitable. Bonding gets no animal past a firm requirement that reads the home.
- When a placement or an offer is made, it meets every firm requirement, with the home, its pets and
  the other groups that are placed or offered there, and they all have room.
- No home has more fosters than its capacity, or has or is offered an animal that it declined. No animal
  joins or leaves a placed or offered group, and a group has at most one placement and one offer.
- A question's `holds_up` only counts unknown pairings that are waiting for that very answer, and an
  undecided requirement is always waiting for one.
- Every saved answer and requirement fits its fields, and a new requirement has none of the three
  mistakes above. A field keeps its kind and options, each option that a `choices` field gains is
  recorded, and compared fields that have the same options keep the same.
- Only coordinators change fields, requirements, animals, placements and offers, except that a fosterer
  may accept or close their own offer. Only its fosterer edits a home or its declines, which also go with
  their home or animal. A home's profile is only read for its fosterer or a coordinator.
- Copying adds one animal for each name, with the original's answers, or fails and changes nothing.
  Patching or deleting an animal changes no other's name or answers.
- The library's checks of roles are only set aside for an admin with one given name, over another admin.
  No route uses its call that sets a password without the old one.

A few rules are checked on every change instead: the limits on fields, requirements, animals and homes,
that offers and declines go with their home or animal, that a copy's ids are unused, and that an admin's
account is only removed if another admin remains.

## What's only tested

`stet test --scripts` compares the real server with plain models on drawn rescues. It also tries races,
crashes, failing disks, every route as every caller, upgrades and the largest inputs. Only those tests
cover the following:

- A request is saved as it was sent, acts on the animals and home that it names, and gets the right reply
  or refusal. That includes a suitable pairing being allowed, and a decline being saved for each animal.
- Nobody extra is counted in a home, and offered animals count in the right replies.
- Every missing answer is asked, the other counts are right, and matches and questions are in order.
- A new option stays new to an answer until that's sent again, reaches only the linked fields, and only
  leaves a condition undecided if it could tip it. Each kind of field allows just the tests in its table.
- A bond takes in the right animals, and a copy has no declines, nor a bond unless that's asked for.
- Members have the right roles, the named admin is the one in `ADMIN_NAME`, a demotion leaves an admin,
  and a change of password ends the old one and its tokens.
- A fosterer learns nothing about other homes, and no more about the rescue's side than is said above.
  How long a reply takes isn't covered.

## Speed

With 2,000 animals, 2,000 homes and 40 requirements, matches take about 30 ms. If every profile is nearly
64 KiB, the server needs about 2 GB of memory. `GET /questions` tries every pairing, and gets 504 after
two minutes:

| In that rescue, with | `GET /questions` took |
|-|-|
| Most questions answered | 9 s, or twice that if every pairing waits for 98 new options |
| 1,000 homes that list 30 pets and no answers | 100 s |
| All the animals bonded, room for 30 in each home, and 20 requirements that apply within a bond | 8 s in pairs, 50 s in tens, and too long in thirties |
| All of them placed, 30 to a home with 30 pets, and no answers | 27 s with 40 of the longest `housemate` requirements, and nearly two minutes with 200 |
