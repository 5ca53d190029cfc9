# Two-Sided Foster Profiles

An HTTP service that matches a rescue's animals with foster homes. Coordinators define the
questions and the requirements that link them, and fosterers answer for their own homes and pets.
Each pairing is **suitable**, **unsuitable** or **unknown**, and the service names the unanswered
questions that hold up the most placements. An offer holds a place while its fosterer decides.

## Running it

    stet build
    ADMIN_NAME=root ADMIN_PASSWORD='a long password' tmp/main

It listens on `HOST` and `PORT` (127.0.0.1:8080), and keeps its data in the folder `DATA` (data/).
The admin is created once, and is a coordinator who can also dismiss other coordinators. If its
password is lost or stolen, start the server with a new `ADMIN_NAME`, as "Admins" below says.

This session, in another shell, places a dog that jumps:

```sh
api() { curl -s -X "$2" "127.0.0.1:8080$3" -H "Authorization: Bearer $1" ${4:+--json} ${4:+"$4"}; echo; }
get() { python3 -c "import json, sys; print(json.load(sys.stdin)['$1'])"; }
root=$(curl -s 127.0.0.1:8080/login --json '{"name": "root", "password": "a long password"}' | get token)
ann=$(curl -s 127.0.0.1:8080/join --json '{"name": "ann", "password": "another password"}' | get token)

api $root PUT /fields/animal/jumper '{"question": "Does it jump fences?", "kind": "yes_no"}'
api $root PUT /fields/home/fence_cm '{"question": "How tall is your fence?", "kind": "number"}'
api $root PUT /requirements/fence '{
  "name": "A jumper needs a tall fence", "strength": "firm", "scope": "home",
  "when":  [{"field": "animal.jumper", "test": "equals", "to": {"value": true}}],
  "needs": [{"field": "home.fence_cm", "test": "at_least", "to": {"value": 180}}]}'

rex=$(api $root POST /animals '{"name": "Rex", "answers": {"jumper": true}}' | get id)
home=$(api $ann PUT /home '{"name": "Ann", "capacity": 1, "pets": {}}' | get id)

api $root GET /animals/$rex/matches    # unknown
api $root GET /questions               # Ann's fence_cm holds up one placement
api $ann PATCH /home '{"answers": {"fence_cm": 200}}'
api $root POST /placements '{"animal": "'$rex'", "home": "'$home'"}'
```

## Routes

| For anyone, or any member | |
|-|-|
| `POST /join`, `POST /login` | `{name, password}` gives a bearer `token`. A new member is a fosterer |
| `POST /logout`, `DELETE /me` | Leaving needs `{password}`, unless the login was in the last ten minutes. The only admin gets 409 |
| `PUT /me/password` | `{password, new_password}` gives a new `token`. See below |
| `GET /fields` | The questions, by side and key |
| `GET`, `PUT`, `PATCH /home` | Their own home: `{name, capacity, answers, pets}`. `pets` has each pet's answers to the animal fields, by its name |
| `GET /home/questions` | What they could answer about their home and pets, most useful first |
| `GET /home/offers` | Their open `offers`, as `{id, since, note, animals}`, and the animals they've `declined`, each oldest first |
| `POST /home/offers/:id/accept`, `POST /home/offers/:id/decline` | Each gets 204. A decline may have a `{reason}` |
| `DELETE /home/declined/:animal` | Takes back a decline |

| For coordinators | |
|-|-|
| `PUT /fields/:side/:key` | `{question, kind, options, retired}`. The side is `animal` or `home` |
| `GET /requirements`, `PUT`, `DELETE /requirements/:key` | See below |
| `GET`, `POST /animals`; `GET`, `PATCH`, `DELETE /animals/:id` | `{name, answers}`. A reply also has `home` and `offered_to`, each a home's id or null |
| `POST /animals/:id/copies` | `{names, bonded}` makes a copy for each name. See below |
| `POST /bonds`, `DELETE /animals/:id/bond` | `{animals: [ids]}` bonds them, and the other takes one out of its bond |
| `GET /homes`, `GET /homes/:id` | A home's id is its fosterer's |
| `GET /animals/:id/matches`, `GET /homes/:id/matches` | The count of each verdict, and the pairings, best first. Takes `verdict`, `offset` and `limit` |
| `GET /animals/:id/matches/:home` | One pairing, with whom each unmet requirement `concerns`, and what's `missing` |
| `GET /questions` | The top `limit` questions, and the top fields. `holds_up` counts unknown pairings, including placements and offers, and `alone` those that wait for nothing else |
| `POST /placements` | `{animal, home}` places it with any that it's bonded to, or gets 409 and the reasons |
| `GET /placements`, `DELETE /placements/:id` | Each has its verdict as it is now, so `?verdict=unsuitable` finds trouble. One that's unknown counts in both lists of questions |
| `POST /offers` | `{animal, home, note}` offers it with any that it's bonded to, or gets 409 and the reasons |
| `GET /offers`, `DELETE /offers/:id` | The open ones, shown and filtered as placements are, with `note`. Deleting one withdraws it |
| `GET /members`, `PUT /members/:id/role`, `DELETE /members/:id` | `{role}` is `fosterer`, `coordinator` or `admin` |

A PATCH changes only what it names, and a null takes back an answer or removes a pet. Lists of
animals, homes, placements, offers and members take `limit`, and `from`, the last page's `next`.
An error is `{error, message}`, with a `field` if one is at fault. A write can be retried safely
under an `idempotency-key` header.

## Passwords

After `PUT /me/password`, the old password and all of that member's earlier tokens get 401. A wrong
`password` gets 403, and a `new_password` that joining would refuse gets 400. If the reply is lost, log
in with the new one. Whoever else has the password can change it too, so change a leaked one quickly.
A `new_password` that's the same as the old one ends the earlier tokens, and the password goes on working.

**Nobody can set another's password.** A fosterer who has forgotten theirs, or had it changed by someone
else, joins under a new name and fills in their home again. A coordinator then moves their animals by
offering them to the new home, and removes the old account with `DELETE /members/:id`. Its declines go
with it.

## Admins

The admin whose name is the running server's `ADMIN_NAME`, ignoring case, may remove any other admin, or
lower their role. Other admins get 403, and nobody may lower their own. As for anyone, a removal takes
their home with it, and gets 409 while that has fosters. Make them a fosterer until then.

**To shut out an admin,** restart with a new `ADMIN_NAME` and `ADMIN_PASSWORD`, log in, and remove them.
Look in `GET /members` for anyone whom they've promoted, too. Choose a name that no member has and that
hasn't been an `ADMIN_NAME` before, or no admin is added. The name gives nothing to a member who isn't
an admin, but any admin can promote them. So if the named admin leaves, change `ADMIN_NAME`, since
anyone may then join under their name.

## Litters

Enter one animal, copy it, and patch whatever differs:

```sh
api $root POST /animals/$rex/copies '{"names": ["Bea", "Ash"]}'
```

Each of the 1 to 29 `names`, which may repeat, makes a new animal with the original's answers, and no
home, offer or declines. The reply is 201 with `{animals}`, in that order. If an option has been added
since one of those answers was given, it's new to the copies too. Send that answer again before you
copy it, or each copy may be asked about it.

With `"bonded": true` the copies are bonded to each other, to the original and to any that it's
already bonded to. **That gets 409 `placed` or `offered` if the original is either,** since bonded
animals go together. Copy it without `bonded`, and then bond the copies with `POST /bonds`.

A request makes all of its copies or none. It gets 409 if the rescue would have over 2,000 animals or
the bond over 30, and 413 if a longer name would take a profile over 64 KiB.

## Offers

Only a suitable pairing can be offered, and a group has one open offer at most. Offering it again, or
placing it in another home, gets 409 `offered`. Placing it in the offered home closes the offer, for a
yes by phone. Offers don't expire, and one that's closed gets 404. Placing without an offer works too.

**An offer holds the place.** Its animals count as already in that home, for capacity and housemates,
whenever another group is matched, offered or placed there. They don't count in `GET /placements`'
verdicts or a home's `fosters`. The group leaves `GET /homes/:id/matches`, and in both lists of
questions it counts with the offered home alone, and with its own too if it's moving.

**The fosterer isn't bound by it.** They may still edit their home, lower its capacity to its number
of fosters, or leave if it has none, which closes their offers. Otherwise an offer stays open, and
`GET /offers` shows its verdict as it is now. An accept judges it again, and unless it's suitable gets
409 `not_suitable`, with no reasons.

**A decline stands for each of the animals,** however they're later bonded. Any pairing of that home
with one of them is unsuitable, and has `declined`, a list of `{id, name, reason}`. Only that fosterer
can take it back, though it also goes when its animal or home does. Withdrawing isn't declining.

**To move a placed group,** offer it to another home. Its own gets 409 `placed`. It stays where it is,
and counts in both homes, until the fosterer accepts or a coordinator places it there. That replaces
the old placement with a new one in one change. A decline, a withdrawal or a refusal leaves the old
one as it was, and ending the old one leaves the offer open.

Data from before offers opens with none. Take a backup before you upgrade, since an earlier version
refuses data that has offers or declines.

## Fields and requirements

| Kind | Its answer | Its tests |
|-|-|-|
| `yes_no` | `true` or `false` | `equals`, `not_equals` |
| `number` | A number, with up to two decimal places | Those, and `at_least`, `at_most`, `more_than`, `less_than` |
| `choice` | One of its `options` | `equals`, `not_equals`, `any_of`, `none_of` |
| `choices` | A list of its `options`, where `[]` means none of them | `any_of`, `none_of`, `all_of` |
| `text` | Free text, for people to read | |

A requirement says that if all of `when` hold, then all of `needs` must. With `"rules_out": true` in
place of `needs`, they must not all hold. It's `firm`, or else `preferred`, which only ranks matches.
A condition reads a field of the `animal`, the `home` or a `housemate`, and compares it `to` a
`value` or to another `field`. `all_of` holds if its field has every option that's in `to`. Its field
can't be a single `choice`, though `to` can. For "dogs and cats", use `any_of`.

With the scope `home`, a requirement is checked for each newcomer. It can be the animal's need, as
above, or the household's:

```json
{"name": "No bigger than they can handle", "strength": "firm", "scope": "home",
 "needs": [{"field": "animal.weight_kg", "test": "at_most", "to": {"field": "home.max_kg"}}]}
```

With the scope `housemate`, it's checked between each newcomer and each pet or foster who is already
there, both ways round. So this keeps a chaser from a cat's home, and a cat from a chaser's:

```json
{"name": "No chasers with a cat", "strength": "firm", "scope": "housemate",
 "when": [{"field": "housemate.species", "test": "equals", "to": {"value": "cat"}},
          {"field": "animal.chases_cats", "test": "equals", "to": {"value": true}}],
 "rules_out": true}
```

Such a requirement is skipped in a home with no other animals. So one that reads no field of a
housemate gets 400, as its scope is probably a slip, unless `"any_housemate": true` says that it's
meant. That's false if it's left out, and on any other requirement true gets 400.

```json
{"name": "Must be the only animal", "strength": "firm", "scope": "housemate", "any_housemate": true,
 "when": [{"field": "animal.only_pet", "test": "equals", "to": {"value": true}}],
 "rules_out": true}
```

A bond is the rescue's word that its animals get along, but it can't speak for the household. So a
`housemate` requirement that reads any field of the home, anywhere in `when` or `needs`, is also
checked between every two animals of a bonded group, both ways round. An animal is never its own
housemate. This keeps two dogs out of a one-dog home, whether or not they're bonded:

```json
{"name": "One dog at a time", "strength": "firm", "scope": "housemate",
 "when":  [{"field": "animal.species", "test": "equals", "to": {"value": "dog"}},
           {"field": "housemate.species", "test": "equals", "to": {"value": "dog"}}],
 "needs": [{"field": "home.two_dogs_ok", "test": "equals", "to": {"value": true}}]}
```

**A `housemate` requirement that reads no field of the home isn't checked between bonded animals.**
So a chaser that's bonded with a cat can be placed with it. Each of them is still checked against the
pets and fosters who are already there.

A condition that reads a wholly missing answer is undecided, even if no answer could fail it. So if
`home.skills` has to be `all_of` `animal.care`, an animal whose `care` is `[]` still waits for a home
to give its skills. This `when` spares it the wait, since it only holds if the animal needs something:

```json
{"name": "They can give the care it needs", "strength": "firm", "scope": "home",
 "when":  [{"field": "animal.care", "test": "any_of", "to": {"field": "animal.care"}}],
 "needs": [{"field": "home.skills", "test": "all_of", "to": {"field": "animal.care"}}]}
```

`"to": {"value": ["meds", "bottle"]}` works there too, but a `value` never gains an option. An animal
that only needs something newer would then skip the requirement, until you add that to the list.

## Adding an option

A `choices` answer says nothing about an option that was added after it was given, whether it's a
home's, a pet's or an animal's. A condition that reads it is undecided if ticking the new options one
way would make it hold, and another way would make it fail. So once "snake" is added, a snake is
unknown for a home that had said which species it refuses, and the dogs aren't held up.

An undecided condition waits for each answer that it reads which is missing or has new options. One
of the second sort is listed with its `new_options`, in the field's order, in `missing` and in both
lists of questions. Sending it again, changed or not, gives it for all of the field's options at that
moment. **So a form should only send the answers that it has just shown.** A PATCH that leaves one out
leaves it open. Answers that an earlier version saved count as given for the options that their
fields had at the upgrade, so ask about any option that was added before then yourself.

A requirement can only compare two fields with options if they have exactly the same ones, in any
order. Otherwise it gets 400, which names the condition and an option that only one of them has.
While it compares them, an option that's added to either is added to the end of the other's too, and
so on to any field that's compared with that one. If one would then have over 100, the edit gets 409
and nothing changes.

## Upgrading

**After upgrading, save each requirement again.** Earlier versions accepted three mistakes, and what
they saved keeps applying as it did. Take each from `GET /requirements` and `PUT` it back. One that has
any of these gets 400, and stays as it is until you mend or delete it:
- **It compares fields whose options differ.** With "dog" on one side and "Dog" on the other, a dog
  suits a home that refused dogs. Add the option that the error names to the field that lacks it, or
  compare other fields.
- **Its scope is `housemate`, but it reads no housemate.** It's skipped in a home with no other animals.
  Give it the scope `home`, or `"any_housemate": true` if that's meant.
- **It asks a single `choice` for `all_of`.** With two options that never holds. Use `any_of`.

Then look at `GET /placements`, since a mended requirement can show that one isn't suitable. Take a
backup before you upgrade, since an earlier version won't start once a `choices` field has gained an
option, or a requirement has been saved with `any_housemate` true.

## What a stranger can use up

Anyone may join, with no approval, and a fosterer may edit their home as often as they like.
- **The places for homes.** One address may join 600 times an hour, and each account can save one of
  the 2,000 homes. A real fosterer's new home then gets 409.
- **The time that `GET /questions` has.** Enough homes that list 30 pets and no answers make it slow,
  and then time out.
- **Memory.** Each edit with an `idempotency-key` keeps its reply, of up to 64 KiB, for a day. One
  account can fill half of the server's memory that way, though others' writes still work.

A coordinator can find such accounts in `GET /homes` and `GET /members`, and remove each with `DELETE
/members/:id`. That signs them out and frees their home's place at once, and their kept replies go
when the day is up. It doesn't stop them from joining again, which takes a proxy in front of `POST
/join`.

## What a fosterer can work out

No reply shows a fosterer a requirement or an answer of the rescue's animals. But **`GET
/home/questions` can give some away**, since it only lists a question while a pairing is waiting for
it. Say that one dog of 23.5 kg is waiting, and a requirement needs `animal.kg` at most
`home.max_kg`, and a garden. The garden question is listed at a `max_kg` of 23.5, and not at 23.49.

So by changing their own answers, pets and capacity, anyone who joins may work out what a firm
requirement asks for, the answers that it reads of the waiting animals and of those placed with or
offered to them, and the size of a bond. The list's order hints at how many animals wait for each
answer. It never names one of the rescue's animals.

**An accept can give some away too, about animals whose names they know.** Its 409 doesn't say why, or
even whether the pairing is unknown or unsuitable. But the offer stays open, so they can edit their
home and try again as often as they like. If that dog is offered, an accept fails at a `max_kg` of
23.49 and works at 23.5. So they may work out what a firm requirement asks for, and the answers that
it reads of the animals that are offered to them or placed with them, and **they may find the answers
that get an accept through.** A 409 when they've edited nothing shows that the rescue's side changed.
An accept that works places the animal, so look at a home's answers before you hand one over. Keep
anything that has to stay secret out of firm requirements.

## What's checked

The proofs are about what's saved and how it's judged. That a request's answers, pets and requirements
are saved just as they were sent, that it acts on the animal and home that it names, and that a reply
shows the right things, are only tested.

**Proved of judging a pairing**
- It's suitable exactly when there's room, the home has declined none of the newcomers, and the
  answers that were given meet every firm requirement. It's unsuitable exactly when there's no room,
  one was declined or the answers break one. A condition that's undecided neither meets nor breaks
  anything.
- Each condition reads the right answers, and compares them as its test says. A `housemate`
  requirement is checked both ways between each newcomer and each pet, foster and offered animal.
- It's also checked within a bond, exactly when it reads a field of the home. So bonding gets no
  animal past a firm requirement that reads one.
- No bonded animal, pet, foster or decline is overlooked, nor any offered animal where those count.
  That nobody extra is counted, and which replies count offered animals, are only tested.
- However missing answers are filled in and new options are ticked, a suitable pairing stays
  suitable, and an unsuitable one stays unsuitable. That new options only leave a condition undecided
  if they could really tip it is only tested, for every pair of answers to three options.
- A question's `holds_up` only counts unknown pairings in which a firm requirement is waiting for that
  very answer.
- An undecided requirement always has an answer that it's waiting for. That every such answer reaches
  `missing` and the lists of questions is only tested. So are which groups count with which homes,
  that each pairing counts just once, the other counts, the ranking and `new_options`.

**Proved of copying an animal,** trusting the store's library
- Copying adds one new animal for each name and changes nothing else, or fails and changes nothing.
  Which requests are refused, and that one over the limit of 2,000 animals is undone, are only tested.
- Each copy has its name and the original's answers, given for the same options. It has no home or
  offer, which rests on a check, on every call, that its new ids are unused. That it has no declines
  is only tested.
- With `bonded`, each copy is in the original's bond. That it's otherwise bonded to nobody is only
  tested.
- Patching or deleting an animal changes no other animal's name or answers.

**Proved of every change to the saved data,** trusting the store's library
- When a placement or an offer is made, each of its animals meets every firm requirement, with the
  home, its pets and each other group that's placed or offered there, and there's room for all of those
  groups. So no other offer or placement takes an open offer's place. A later edit of an answer, a pet
  or a requirement can still make either unsuitable, and a lower capacity can leave an offer with no
  room. That a suitable pairing isn't refused is only tested.
- No animal is placed in or offered to a home that has declined it. Only that fosterer adds a decline
  or takes it back, though it also goes with its home or animal. That declining an offer saves a
  decline for each of its animals is only tested.
- No home ever has more fosters than its capacity, or is removed while it has any.
- Bonded animals are placed together or not at all: no animal joins or leaves a placed or offered
  group, and a group has at most one placement and one offer. Which animals a bond takes in is only
  tested.
- Only coordinators change fields, requirements, animals, placements and offers. The exception is that
  a fosterer may close an offer to their own home, and place its group there as they do, which ends
  any placement that it had.
- Only its fosterer edits a home, and its saved profile is only read for them or a coordinator. This
  rule and the last trust sign-in, and who has which role is only tested.
- A field never goes away, changes its kind or loses an option.
- Each option that a `choices` field gains is recorded as new to the answers that came before it, and
  that record is never rewritten. That it stays new to an answer until that answer is sent again is
  only tested.
- Two fields that a new or changed requirement compares have the same options, and keep the same
  while it compares them. That no other field gains one, where it goes in the list, and the 400 for an
  old requirement that's saved again unchanged, are only tested.
- A new or changed requirement has `any_housemate` exactly when its scope is `housemate` and it reads
  no field of a housemate. None of its conditions asks a single `choice` for `all_of`.
- Every answer of an animal, a home or a pet fits its field. Every requirement reads fields that
  exist and aren't retired, and its tests can compare any answers that fit them. That just the tests
  in the table above are allowed for each kind is only tested, for every test and every two kinds.

The rules on capacity, on declined animals and on fitting the fields are true of a new rescue, and each
change keeps them true. Nothing rechecks what an earlier version saved.

**Proved of accounts,** trusting the library's own checks of roles
- Those checks are only set aside for an admin with one given name, over another admin. That the name
  is the running server's `ADMIN_NAME`, that just that other admin is then removed or demoted, and so
  that lowering a role always leaves an admin, are only tested.
- No route uses the library's call that sets a password without the old one.

**Checked on every change, before it's saved**
- The limits on how many fields, requirements, animals and homes there are.
- The proved rules on what may be saved, again, for the rows that changed. That leaves out recording
  a new option, and adding it to the fields that are compared with its own.
- A home's offers and declines go with it, and so do an animal's declines.
- An admin's account is only removed if another admin remains.

**Tested**
- Drawn rescues of three homes and eight groups, with every kind of field that a condition can read
  and every test, and options that are added between answers, as well as offers, moves and declines.
  They run on the real server, against a model that shares none of its code and tries every way of
  ticking new options. The two have to agree on verdicts, whom each finding concerns, what's missing,
  the order and counts of matches and questions, and which placements and offers are made. Answering
  every question that's asked there has to leave no match, offer or placement unknown.
- Verdicts and questions against a model that tries every way of filling the gaps, and sequences of
  placements, bonds, copies, offers and their answers against plain models. Also races, crashes,
  failing disks, each route as each caller, and the limits in NOTES.md.
- Drawn edits of fields and comparisons, drawn changes of members and roles, with and without a named
  admin, and admins who leave at once or while they demote the other. Also upgrades from two earlier
  versions' data, with each mistake that they accepted, and 99 options added to 500 linked fields, which
  takes about 0.3 s.
- Changing a password, against a thief who logs in, edits, changes it first or repeats a request, and
  through crashes and restarts. That the old one and its tokens stop working rests on the library.
- No reply tells a fosterer what another has answered, and none but `GET /home/questions` and an
  accept tells them a requirement or an answer of the rescue's animals. This is tried on every route
  in two worlds that differ in some of those, and on an offer whose verdict changes, and isn't proved.
  It doesn't cover how long a reply takes.
- A rescue of 2,000 animals, 2,000 homes and 40 requirements. Matches take about 30 ms there, and
  `GET /questions`, which tries every pairing, about 9 s. It gets 504 after two minutes. Measured
  by hand, 1,000 homes that each list 30 pets and no answers take it to 100 s. It takes about
  twice as long if every pairing also waits for an answer with 98 new options.
- The same number of animals and homes, all with profiles of nearly 64 KiB, which takes about 2 GB of
  memory. Also both lists of questions with 500 fields left blank by 2,000 animals, and the rescue's
  with those left blank by 30 pets in each of 2,000 homes.
- Litters of 29 copies of a 64 KiB profile, until the rescue is full. Each takes about 0.2 s.
- A bond of 30, matched and placed in that rescue. The work grows with the square of a bond's size.
  Measured by hand, with room for 30 in every home and 20 requirements that apply within a bond,
  `GET /questions` takes 8 s if all the animals are in pairs, 50 s in tens, and gets 504 in thirties.
- All 2,000 animals offered at once, and a bond of 30 that 2,000 homes have declined, each with the
  longest reason. A page of its matches is then about 70 MB, and takes 0.4 s. Measured by hand, with
  every animal declined by every home, an animal's matches and `GET /questions` each take about 1 s.
- All 2,000 animals placed, 30 to a home with 30 pets, and offered to another, with every one of those
  pairings unknown. `GET /questions` takes 0.2 s with one requirement. Measured by hand, if none of them
  has answered anything, the placements take it 27 s with 40 of the longest `housemate` requirements,
  and nearly its two minutes with 200.
