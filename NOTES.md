# Notes

## What must always hold
1. A missing answer never satisfies a firm requirement, for a bonded group too.
2. An animal is only placed where that suits it, the household, and every animal already there.
3. A home never has more foster animals than its capacity.
4. Bonded animals are placed together or not at all, and no animal is in two homes.
5. Only I can change my home's profile, and only I and the coordinators can read it.
6. Only coordinators change fields, requirements, animals and placements, except that a fosterer may
   accept an open offer to their own home, while it's suitable.
7. Whatever an unknown placement is waiting for is asked, and a question only counts what's really
   waiting for it.
8. Bonding animals never gets them past a firm requirement that reads the home's answers.
9. Every saved answer fits its field, and every requirement fits the fields that it reads.
10. The rescue always has an admin, and only the one named in `ADMIN_NAME` can remove or demote
    another.
11. Two fields that a newly saved requirement compares have the same options for as long as it
    compares them.
12. A `choices` answer says nothing about an option that was added after it was given. However such
    options are later ticked, a suitable pairing stays suitable, and an unsuitable one stays
    unsuitable. A single `choice` answer stands whatever is added, and what an earlier version saved
    is taken as README.md says.
13. An open offer keeps its place: no other offer or placement takes its room, or brings in an animal
    that it can't live with.
14. An animal is never offered to or placed in a home whose fosterer has declined it, unless they've
    taken that back.
15. A request to copy an animal makes all of its copies, or else changes nothing.
16. A copy is an animal of its own. Editing or deleting it never changes the original's name or
    answers, nor the other way round.
17. A newly saved requirement is only skipped in a home with no other animals if it reads a housemate,
    or says with `any_housemate` that this is meant.
18. Once I've set my password, no earlier token lets anyone in as me, and no password but the one that
    I set, which may be the same as before. Nobody may set another's password.

## Other rules
- A requirement's other conditions can settle it while one is undecided, if they do so whichever way
  that one turns out. A home with a tall fence suits a dog whether or not it jumps. With a low fence,
  that pairing is unknown.
- Capacity counts foster animals. A fosterer's own pets use none, but do count as already there.
- A change to an answer, a field or a requirement is saved even if a placement then stops being
  suitable. That placement stays, and shows its verdict as it is now. Only a coordinator ends it,
  or offers the move that does.
- Each server has one rescue, and anyone may join it as a fosterer.
- A question holds up a pairing if that's unknown, and an undecided firm requirement is waiting for
  the answer. A group that's neither placed nor offered counts once for each home. A placed or
  offered one counts with that home alone, and one that's moving counts with both.
- Matches with the same verdict are ranked by fewest broken preferences, and then by fewest unknown.
- What a resident needs of its own home isn't held against a newcomer, unless the requirement's
  scope is `housemate`.
- A home's profile has to list its pets, even if there are none. Pets' names have to differ.
- While a home has fosters, its capacity can't go below their number, and its account can't be
  removed. Otherwise a home is deleted with its account.
- A placed or offered animal can't be deleted, bonded or unbonded. That gets 409 `placed`, or
  `offered` if it isn't placed. A placement that has ended isn't kept, and nor is a closed offer.
- While a group has an open offer, any other offer of it, or placement outside the offered home, gets
  `offered`. That goes for the home that it's in, too.
- A home's other open offers count when one is listed or accepted. So if its capacity is lowered
  until they don't all fit, none can be accepted until enough are declined or withdrawn.
- A pairing has no `declined` unless one of its animals was declined. A `note` or a `reason` that
  wasn't given is null. A decline needs no body.
- A fosterer with no home gets 404 from `GET /home/offers`, as from `GET /home/questions`.
- `POST /bonds` has to name every animal of any bond that it takes in. Bonded copies join their
  original's bond without that.
- A copy has the original's answers to retired fields too.
- A reply of over 1 MiB isn't kept for its `idempotency-key`, and 17 copies of a full profile come to
  that. A retry then gets 409 `already_done`, and makes no more copies.
- A field is never deleted, and keeps its kind and options. It can be retired if no requirement
  reads it. It's then still listed, as `retired`, and can still be answered.
- Where an old requirement compares fields whose options differ, a new option still reaches every
  field that's linked to them, even through one that already has it. No other option is copied.
- Fosterers see the ids and names of the animals that are placed with them, offered to them or that
  they've declined, their offers' notes, and their own questions in order. They aren't shown
  requirements, matches, counts of pairings or the rescue's animals' answers. Their questions and
  whether an accept works can give some of that away, as README.md says, and no other reply may.
- Staff can only change or remove a member of a lower role, except as rule 10 says, and give a role up
  to their own. Giving `admin` to someone who has it gets 403, whoever asks.
- A rescue has at most 500 fields, 200 requirements, 2,000 animals and 2,000 homes. A field has at
  most 100 options, and `when` and `needs` 10 conditions each. Capacity, pets and a bond each go up
  to 30. A profile is at most 64 KiB as it's saved, a text 2,000 characters, and a number a billion
  either way. A `note` and a `reason` are texts. A field that's sent with over 100 options gets 400.
- A placement, an offer or an accept has about a second to be judged, or it gets 422 and isn't made.
  A bond of 30, with 30 pets and 200 `housemate` requirements of 20 conditions each, can reach that.
- One pairing lists an answer's `new_options` under each requirement that waits for it. If that comes
  to millions of options, as with 30 pets, 200 long requirements and 98 new options in each field,
  reading it gets 507, and placing or offering it 422. Matches and questions can still be listed.
