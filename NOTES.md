# Notes

## Open questions about the spec
- Should a field that's sent with 101 options get 409 if it's compared with another? Today it gets
  400, as any malformed field does. The 409 is for a linked field that would go over 100, which only
  happens where an earlier version's requirement compares fields whose options differ.

## What must always hold
1. A missing answer never satisfies a firm requirement, for a bonded group too.
2. An animal is only placed where that suits it, the household, and every animal already there.
3. A home never has more foster animals than its capacity.
4. Bonded animals are placed together or not at all, and no animal is in two homes.
5. Only I can change my home's profile, and only I and the coordinators can read it.
6. Only coordinators change fields, requirements, animals and placements.
7. A question is only said to hold up placements that are really waiting for it.
8. Bonding animals never gets them past a firm requirement that reads the home's answers.
9. Every saved answer fits its field, and every requirement fits the fields that it reads.
10. The rescue's last admin can't be removed.
11. Two fields that a newly saved requirement compares have the same options for as long as it
    compares them.
12. Nobody is taken to have answered for an option that they weren't offered. However new options are
    later ticked, a suitable pairing stays suitable, and an unsuitable one stays unsuitable. What an
    earlier version saved is taken as it stands, as README.md says.

## Other rules
- A requirement's other conditions can settle it while one is undecided, if they do so whichever way
  that one turns out. A home with a tall fence suits a dog whether or not it jumps. With a low fence,
  that pairing is unknown.
- Capacity counts foster animals. A fosterer's own pets use none, but do count as already there.
- A change to an answer, a field or a requirement is saved even if a placement then stops being
  suitable. That placement stays, and shows its verdict as it is now. Only a coordinator ends it.
- Each server has one rescue, and anyone may join it as a fosterer.
- A question holds up a pairing if that's unknown, and an undecided firm requirement is waiting for
  the answer. Only animals that aren't placed count, and a bonded group counts once for each home.
- Matches with the same verdict are ranked by fewest broken preferences, and then by fewest unknown.
- What a resident needs of its own home isn't held against a newcomer, unless the requirement's
  scope is `housemate`.
- A home's profile has to list its pets, even if there are none. Pets' names have to differ.
- While a home has fosters, its capacity can't go below their number, and its account can't be
  removed. Otherwise a home is deleted with its account.
- A placed animal can't be deleted, bonded or unbonded. To move it, end its placement first. A
  placement that has ended isn't kept.
- A new bond has to name every animal of any bond that it takes in.
- A field is never deleted, and keeps its kind and options. It can be retired if no requirement
  reads it. It's then still listed, as `retired`, and can still be answered.
- Where an old requirement compares fields whose options differ, a new option still reaches every
  field that's linked to them, even through one that already has it. No other option is copied.
- Fosterers see the ids and names of the animals placed with them, and their own questions in order.
  They aren't shown requirements, matches, counts of pairings or the rescue's animals' answers.
  Their questions can give some of that away, as README.md says, and no other reply may.
- Staff can only change or remove a member of a lower role, and give a role up to their own.
- A rescue has at most 500 fields, 200 requirements, 2,000 animals and 2,000 homes. A field has at
  most 100 options, and `when` and `needs` 10 conditions each. Capacity, pets and a bond each go up
  to 30. A profile is at most 64 KiB as it's saved, a text 2,000 characters, and a number a billion
  either way.
- A placement has about a second to be judged, or it gets 422 and isn't made. A bond of 30, with 30
  pets and 200 `housemate` requirements of 20 conditions each, can reach that.
- One pairing lists an answer's `new_options` under each requirement that waits for it. If that comes
  to millions of options, as with 30 pets, 200 long requirements and 98 new options in each field,
  reading it gets 507 and placing it gets 422. Matches and questions can still be listed.
