# Reviews

## 2027-01-07, of d16be35: no bug found

### What I tried, on the built server
- 128 drawn rescues of 160 steps each, against a model of my own. The steps were copies, edits, new
  options, bonds, offers, declines, moves and restarts. About 150,000 pairings agreed on verdicts,
  order and what's missing, and so did both lists of questions and what was placed or offered.
- Odd input: numbers at their limits, texts that look like numbers, repeated and misspelt keys, nulls,
  100-emoji names, and patches of a nearly full profile.
- Strangers, fosterers and a dismissed coordinator on staff routes. One `idempotency-key` sent 16 times
  at once, and again after a crash. Bonded copies racing an offer.
- Killing the server while it copied, which lost no acknowledged copy and left no part of a litter.
  A second server on the same data and a journal cut short were both refused. A linked folder worked.
- 2,000 animals, homes and placements, 1,980 of the longest declines, and 500 fields of long options.

I didn't try an upgrade from older data, or filling the memory with kept replies.

### For the owner to decide
None of these is a bug, since the documents allow each. I saw them all, and they could hurt someone.
1. **A placement that becomes unknown is easy to miss.** Dot chases cats and is placed with Ben, who
   then adds a pet Mog with no answers. Neither list of questions asks what Mog is, and
   `GET /placements?verdict=unsuitable`, which README.md says finds trouble, is empty. It takes
   `?verdict=unknown` to find it. Should such a placement's questions be asked?
2. **A `value` list lets a new need through.** The requirement is "when `animal.care` is `any_of`
   `["meds"]`, `home.skills` has to be `all_of` `animal.care`". Add "bottle", and a kitten that needs just
   that is placed in a home with no skills, with no finding. Should adding an option name the
   requirements that list the old ones?
3. **A bonded copy is taken to get along, however it's then patched.** Bond the cat Kit with the dog
   Rex, copy Rex as Max with `bonded`, and patch Max to chase cats. All three are placed together, with
   no finding under "No chasers with a cat", though nobody ever named Max and Kit together.
4. **The rest of a litter can't be bonded to one that has gone out.** With Kit placed, a bonded copy
   gets 409, and so does `POST /bonds` with Kit and a plain copy. Only ending Kit's placement allows
   it. This is the second open question in NOTES.md, and the ticket names it as a common case.
5. **An admin can't be removed by anyone else.** After a restart with a new `ADMIN_NAME`, the old
   admin's token still works, and the new admin gets 403 on removing or demoting them. So a stolen
   admin password can't be shut out. And if a fosterer has the new name, the server starts with no
   new admin.
6. **Large bonds stop `GET /questions`.** With 66 litters of 30, 2,000 homes with room for them and 20
   requirements that apply within a bond, it gets 504 after two minutes, as README.md says.

These you've already settled, and they behave as described:
- A single `choice` isn't reopened by a new option. A home whose `refuses` is "dog" takes a snake
  once "snake" is added. Rule 12 in NOTES.md doesn't mention this exception.
- A fosterer whose accept is refused can raise their fence to 180, accept, and put it back to 100.
  Their questions gave away a waiting dog's weight of 23.5 kg.
- Once strangers' homes fill the 2,000 places, a real one gets 409.
