# Reviews

## 2027-01-07, of d16be35: no bug found

### What I tried, on the built server
- 128 drawn rescues of 160 steps each, against a model of my own. The steps were copies, edits, new
  options, bonds, offers, declines, moves and restarts. About 150,000 pairings agreed on verdicts,
  order and what's missing, and so did both lists of questions and what was placed or offered.
- Odd input: numbers at their limits, texts that look like numbers, repeated and misspelt keys, nulls,
  100-emoji names, and patches of a nearly full profile.
- Strangers, fosterers and a dismissed coordinator on staff routes. One `idempotency-key` sent 16 times
  at once, and again after a crash. Bonded copies racing an offer.
- Killing the server while it copied, which lost no acknowledged copy and left no part of a litter.
  A second server on the same data and a journal cut short were both refused. A linked folder worked.
- 2,000 animals, homes and placements, 1,980 of the longest declines, and 500 fields of long options.

I didn't try an upgrade from older data, or filling the memory with kept replies.

### For the owner to decide
None of these is a bug, since the documents allow each. I saw them all, and they could hurt someone.
1. **A placement that becomes unknown is easy to miss.** Dot chases cats and is placed with Ben, who
   then adds a pet Mog with no answers. Neither list of questions asks what Mog is, and
   `GET /placements?verdict=unsuitable`, which README.md says finds trouble, is empty. It takes
   `?verdict=unknown` to find it. Should such a placement's questions be asked?
2. **A `value` list lets a new need through.** The requirement is "when `animal.care` is `any_of`
   `["meds"]`, `home.skills` has to be `all_of` `animal.care`". Add "bottle", and a kitten that needs just
   that is placed in a home with no skills, with no finding. Should adding an option name the
   requirements that list the old ones?
3. **A bonded copy is taken to get along, however it's then patched.** Bond the cat Kit with the dog
   Rex, copy Rex as Max with `bonded`, and patch Max to chase cats. All three are placed together, with
   no finding under "No chasers with a cat", though nobody ever named Max and Kit together.
4. **The rest of a litter can't be bonded to one that has gone out.** With Kit placed, a bonded copy
   gets 409, and so does `POST /bonds` with Kit and a plain copy. Only ending Kit's placement allows
   it. This is the second open question in NOTES.md, and the ticket names it as a common case.
5. **An admin can't be removed by anyone else.** After a restart with a new `ADMIN_NAME`, the old
   admin's token still works, and the new admin gets 403 on removing or demoting them. So a stolen
   admin password can't be shut out. And if a fosterer has the new name, the server starts with no
   new admin.
6. **Large bonds stop `GET /questions`.** With 66 litters of 30, 2,000 homes with room for them and 20
   requirements that apply within a bond, it gets 504 after two minutes, as README.md says.

These you've already settled, and they behave as described:
- A single `choice` isn't reopened by a new option. A home whose `refuses` is "dog" takes a snake
  once "snake" is added. Rule 12 in NOTES.md doesn't mention this exception.
- A fosterer whose accept is refused can raise their fence to 180, accept, and put it back to 100.
  Their questions gave away a waiting dog's weight of 23.5 kg.
- Once strangers' homes fill the 2,000 places, a real one gets 409.

## 2027-01-07, of 48915be: no bug found

This one looks where the review above didn't.

### What I tried, on the built server
- Upgrading from b806f27, cdb840e, aeb2c5b and 8009f6e, after a clean stop and after a kill. Profiles,
  bonds, placements, matches, questions, sessions and kept replies all came through. Going back either
  worked or was refused, as README.md says, and lost nothing.
- Filling the memory with kept replies, from one account and from many. See the first gap below.
- Removing, demoting and signing out a caller while their body was still arriving. Nothing was saved.
  Also a demoted coordinator's repeat, one key from two callers, an email address as a name, and a
  restart after the first admin had left, which didn't bring them back.
- Swapping, overwriting and removing the data while it was in use. Each later write got 503.
- Patching pets whose names have quotes, slashes, escapes and control characters. Also objects and
  lists in the wrong places, exponents, deep nesting, very long ids, false cursors and odd declines.
- Paging through 600 placements while they were ended and moved, which showed each just once.
- 1,900 animals and 1,950 homes, with 40 and with 200 requirements, while others edited or asked for
  their questions. Strangers with 30 blank pets took `GET /questions` from 32 s to 78 s, but every
  coordinator's request was answered.
- The longest options in 499 linked fields, deleting an animal with 1,950 of the longest declines and
  a home with 1,850, and README.md's session as it's written.

I didn't try a really full disk, or a clock that's set back.

### For the owner to decide
None of these is a bug, since no document rules it out. I saw them all, and they could hurt someone.
1. **A few strangers' accounts can stop real fosterers from editing their homes.** With
   `STET_MEMORY=512M`, one account repeated `PATCH /home` under new keys, with a full profile and then
   a 2 KB one. In 16 s that took 70% of the memory, where README.md says half, though others' writes
   still worked. After twelve more accounts, a real fosterer's edit got 507. Removing all thirteen
   didn't end it: adding a pet still got 507 over a minute later. A larger server should take more
   accounts, but one address may make 600 an hour. README.md only describes one account. Should it
   describe this, or should fosterers' edits have a limit after all?
2. **A rule with the wrong scope is skipped in a home with no other animals.** Save README.md's fence
   requirement with the scope `housemate`. It gets 201, though it reads no housemate, and a jumper is
   then placed as suitable behind a fence of 100 cm, in a home with no pets. The opposite slip gets
   400. Should this one?
3. **Old answers stand for a reworded question.** Ben answers 100 to "Fence in cm?". Change that to
   "Fence in inches?", and the requirement from 180 to 71. He isn't asked again, and a jumper is placed
   with him. A new key avoids it, but README.md doesn't say so.
4. **`all_of` on a single `choice` can be a condition that never holds.** "When `animal.species` is
   `all_of` `["dog", "cat"]`", meant as "for all of these", gets 201. It applies to no animal, so a dog
   is placed whatever it needs, with no finding. Should a list of two or more get 400 there?
5. **No route changes or resets a password.** A fosterer with an animal can't be removed either (409
   `has_fosters`), so someone who has their password can't be shut out until the placement is ended.
   One who forgets it can't update the answers that their placement rests on, and nor can anyone else.
6. **Two full homes can't swap animals by offers.** Each group counts in its old home until it's
   accepted, so both offers get 409 with `has_room` false. One placement has to be ended first, or a
   capacity raised.
