# Notes

## Open questions about the spec
- **Can a firm requirement be met while one of its questions is unanswered?** We say yes, but only
  if the answers that were given settle it, whatever the missing one turns out to be. A home with a
  tall fence suits a dog whether or not it jumps. With a low fence, that pairing is unknown.
- **Are bonded animals checked against each other?** We say no. Bonding them is a coordinator's word
  that they get along, and a pair who each dislike other dogs could otherwise never be placed.
- **Do a fosterer's own pets use up capacity?** We say no. Capacity counts foster animals. Pets do
  count as animals that are already there.
- **What if a placement stops being suitable,** because an answer or a requirement changes? We save
  the change, since the truth has to be recordable, and show the placement's verdict as it is now.
  Only a coordinator ends a placement.
- **Is there one rescue or many?** One for each server. Anyone may join it as a fosterer.

## What must always hold
1. A missing answer never satisfies a firm requirement.
2. An animal is only placed where that suits it, the household, and every animal already there.
3. A home never has more foster animals than its capacity.
4. Bonded animals are placed together or not at all, and no animal is in two homes.
5. Only I can change my home's profile, and only I and the coordinators can read it.
6. Only coordinators change fields, requirements, animals and placements.
7. A question is only said to hold up placements that are really waiting for it.

## Other rules
