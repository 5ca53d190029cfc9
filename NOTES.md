# Notes

## What must always hold
1. A missing answer never satisfies a firm requirement, for a bonded group too.
2. An animal is only placed where that suits it, the household, and every animal already there.
   Bonding animals never gets them past a firm requirement that reads the home's answers.
3. A home never has more foster animals than its capacity. Pets use none of it.
4. Bonded animals are placed together or not at all, and no animal is in two homes.
5. Only I can change my home's profile, and only I and the coordinators can read it.
6. Only coordinators change fields, requirements, animals and placements, except that a fosterer may
   accept an open offer to their own home, while it's suitable.
7. Whatever an unknown placement is waiting for is asked, and a question only counts what's really
   waiting for it.
8. A fosterer is shown no requirement, match, count of pairings or answer of the rescue's animals, and
   only the ids and names of those that are placed with them, offered to them or that they've declined.
   Only their questions and whether an accept works may give any more away.
9. Every saved answer fits its field, and every requirement fits the fields that it reads. So a field is
   never deleted, keeps its kind and options, and is only retired if no requirement reads it.
10. The rescue always has an admin. Staff only change or remove a member of a lower role, and give a role
    up to their own, except that the admin in `ADMIN_NAME` can remove or demote any other.
11. Two fields that a newly saved requirement compares have the same options for as long as it
    compares them.
12. A `choices` answer says nothing about an option that was added after it was given. However such
    options are later ticked, a suitable pairing stays suitable, and an unsuitable one stays
    unsuitable. A single `choice` answer stands whatever is added, and what an earlier version saved
    is taken as README.md says.
13. An open offer keeps its place: no other offer or placement takes its room, or brings in an animal
    that it can't live with.
14. An animal is never offered to or placed in a home whose fosterer has declined it, unless they've
    taken that back.
15. A request to copy an animal makes all of its copies, or else changes nothing.
16. A copy is an animal of its own. Editing or deleting it never changes the original's name or
    answers, nor the other way round.
17. A newly saved requirement is only skipped in a home with no other animals if it reads a housemate,
    or says with `any_housemate` that this is meant. On any other, `any_housemate` true gets 400.
18. Once I've set my password, no earlier token lets anyone in as me, and no password but the one that
    I set, which may be the same as before. Nobody may set another's password.

## Other rules

### Matching and questions
- A requirement's other conditions can settle it while one is undecided, if they do so whichever way
  that one turns out. A home with a tall fence suits a dog whether or not it jumps.
- New options only leave a condition undecided if ticking them one way would make it hold, and another
  way fail. It then waits for each answer that it reads which is missing or has new options.
- What a resident needs of its own home isn't held against a newcomer, unless the requirement's
  scope is `housemate`. An animal is never its own housemate.
- Matches with the same verdict are ranked by fewest broken preferences, and then by fewest unknown.
- A group that's neither placed nor offered is in every home's matches, and counts once with each in both
  lists of questions. Any other is in no home's matches, and counts only with the home that it's placed in
  and the one that it's offered to.
- Offered animals don't count in a placement's verdict or questions, or in a home's `fosters`.
- A pairing has `declined`, a list of `{id, name, reason}`, only if one of its animals was declined.

### Placements and offers
- While a group has an open offer, any other offer of it, or placement outside the offered home, gets 409
  `offered`. With no offer, placing a placed group, or offering it to its own home, gets 409 `placed`.
- A placed or offered animal can't be deleted, bonded, unbonded or given bonded copies. That gets 409
  `placed`, or `offered` if it isn't placed.
- A move replaces the old placement with a new one in one change. A decline, a withdrawal or a refusal
  leaves the old one, and ending the old one leaves the offer open. Withdrawing isn't declining.
- An ended placement and a closed offer aren't kept, and get 404.
- An accept that isn't suitable gets 409 `not_suitable` with no reasons, and the offer stays open. The
  home's other offers count, so if they don't all fit, none can be accepted until enough are closed.
- A fosterer's offers and declines are listed oldest first. A `note` or a `reason` that wasn't given is
  null, and a decline needs no body.

### Profiles, fields and bonds
- A home's profile has to list its pets, even if there are none, and their names have to differ. A
  fosterer with no home gets 404 for its offers and questions.
- While a home has fosters, its capacity can't go below their number, and its account can't be removed.
  Its offers stop neither. A home goes with its account, and its offers and declines go with it.
- A retired field is still listed, as `retired`, and can still be answered and copied.
- A `choices` answer that's sent, changed or not, is given for all of its field's options. One that a
  `PATCH` leaves out stays as it was, and a copy's is given for the same options as its original's.
- A new option goes at the end of every field that's linked to its own by a chain of comparisons, even
  through one that already has it, and no other option is copied. If one would then have over 100, the
  edit gets 409 and nothing changes. `new_options` are in their field's order.
- `all_of` can't test a single `choice`, though its `to` can be one.
- `POST /bonds` has to name every animal of any bond that it takes in.
- Copies' names may repeat, and the reply's `animals` are in their order.

### Accounts
- A wrong `password` for a change gets 403, and a `new_password` that joining would refuse gets 400.
- `ADMIN_NAME` ignores case, and gives nothing to a member who isn't an admin. The only admin gets 409 on
  leaving. Lowering one's own role gets 403, and so does giving `admin` to someone who has it.

### Limits
- Each server has one rescue, with at most 500 fields, 200 requirements, 2,000 animals and 2,000 homes.
  One more gets 409, as do copies that would take a bond over 30.
- A field has at most 100 options, or it gets 400, and `when` and `needs` 10 conditions each. Capacity,
  pets and a bond each go up to 30. A text, a `note` or a `reason` has at most 2,000 characters, and a
  number goes up to a billion either way. A profile or a copy that would be saved at over 64 KiB gets 413.
- A reply of over 1 MiB isn't kept for its `idempotency-key`, and 17 copies of a full profile come to
  that. A retry then gets 409 `already_done`, and makes no more copies.
- A placement, an offer or an accept has about a second to be judged, or it gets 422 and isn't made.
  A bond of 30, with 30 pets and 200 `housemate` requirements of 20 conditions each, can reach that.
- One pairing lists an answer's `new_options` under each requirement that waits for it. If that comes
  to millions of options, as with 30 pets, 200 long requirements and 98 new options in each field,
  reading it gets 507, and placing or offering it 422. Matches and questions can still be listed.
- A page of matches for a bond of 30 that every home has declined, with the longest reasons, is about 70 MB.
