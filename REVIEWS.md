# Reviews

The bug below is fixed, and the owner has settled every question. README.md and NOTES.md have the
rules as they are now.

## 2027-01-07, at 2e48598
**No bug found.**

### What I tried
- Odd descriptions (repeated and misspelled keys, nulls, control characters, markup), edition
  numbers, page cursors and member names.
- A stranger, a demoted engineer, a deleted account whose name is taken again, restarts with a used
  `ADMIN_NAME`, 20 restores at once, and a repeated restore across a kill.
- A journal cut short, after a clean stop and after a kill, and the old release's data.
- Notices, publications and restores near the limits: 30,000 operations, 118,000 enum values, 15,000
  types in a ring, and ten notices of 21 MB. The slowest took 2.3 s, and other writes waited for it.
- 96 random histories of 300 steps, with merges, notices, restores and a kill, against a model of my
  own. Two thirds ran on a scratch build that backdates notices, so that some had run. Elsewhere,
  that build only made the data, and the committed program then served it.

I read the web page as HTML, with no browser.

### For the owner to decide
README.md or NOTES.md allows each of these, but each could hurt a user. All were seen, and all but
the last start with the example shop as edition 1. The worst is first.

1. **A draft can go back on its notice's type at once, by making the input optional.** Give notice
   of a required `NewOrder.depot` of type `string`. Revise that draft to an optional `integer`. It's
   `ready`, publishing gets 201 the same day, and the notice is deleted. A partner who has begun to
   send a string is broken without warning. NOTES.md allows it ("A safe draft never waits"), though
   rule 8 seems to promise otherwise. Another draft can do the same, and the notice then stays up,
   still showing `string`. Should a safe draft have to keep to an announced type?
2. **A field can go before the date on its notice, if its record goes.** One draft's notice keeps
   `Address.zip` for another year. A second draft removes `Customer.address`, and gets 201 once its
   own 30 days have run. `zip` is gone, and `/notices` still gives next year's date for it. Likewise,
   `getOrder` can be moved to another path a year before the date given for its removal.
3. **Many bad editions can't be rolled back.** This is the open question in NOTES.md. A restore
   gets 409 `needs_notice` straight after an edition that added an output by mistake. It also does
   after one that removed `shipped` from `Status`, or the required input `Line.sku`, though README.md
   said that a removal can be undone. The first of those two is the sharper case: the value goes
   with no notice, and takes 30 days to put back.
4. **A break that was rolled back can return the same day.** Two drafts remove `Address.zip`, and
   both notices have run. Publish one, and restore edition 1. Merged, the other is `ready`, and
   publishing it gets 201. Its notice did stay open, but with a date that had already passed.
5. **A later edition's doc can be lost without a word.** Edition 2 corrects a doc, and a copy of
   edition 1 is then posted with no `base_edition`. It's `ready`, with no changes. Or a draft renames
   `Line` to `Item` while edition 2 corrects a doc in `Line`. Taking `live` for that conflict keeps
   the correction only in an unused `Line`, and `Item` has the old doc.
6. **A notice can show unreleased work.** If a new required input has the type `Customer`, the
   public notice also shows an optional field that the draft adds to `Customer`, and that field's
   enum. The review doesn't say which types a notice would show.
7. **A second operation on a live route counts as safe.** Adding another `POST /orders`, with other
   required inputs, is `ready`. The reference would then describe that route in two ways.
8. **A modest edit to a widely shared enum is too complex.** With 1,000 operations that accept and
   return a currency, adding 150 values can be reviewed, but adding 200 gets 422. Each part of the
   split then needs a notice.

## 2027-01-07, at 9fb6cf3
**One bug found.** This review looked where the one above didn't.

### Bug: a second notice that shows no type frees a draft from the type in its first
**Input.** Start with the example shop as edition 1, and a partner who has registered `placeOrder`.
1. Post a draft that removes `Address.zip`, and adds `"depot":{"type":"string","required":true}` to
   `NewOrder`. Give notice. The partner's warning shows `depot` with `"new_type":"string"`.
2. Revise the draft to `"depot":{"type":"integer"}`, still without `zip`. It's `needs_notice`, which
   is right.
3. Give notice again. This one lists only the removal of `zip`, and doesn't mention `depot`.
   Withdraw neither notice.
4. Publish the draft 30 days later.

**The right answer.** `depot` mustn't go live as an `integer` while the only type that its open
notices show is `string`. NOTES.md says "A breaking draft that makes an announced required input
optional still has to keep to its type", and rule 8 says that building to a notice's type is safe.
Neither of that rule's exceptions fits. The later notice has no type to replace the older one's, and
the question that the owner settled was about "a later notice with the new type" (NOTES.md at
ea1bd2f). Nor does making the input optional count as dropping the change, as step 2 shows.

**What the program did.** After step 3 the draft was `waiting`. On day 30 it was `ready`, while the
partner's `/warnings` still showed `depot` as a required `string`, and nothing else about it.
Publishing got 201, and `/reference` had `depot` as an `integer`. So a partner who did as they were
told is broken, and no notice ever showed `integer`. The maintainer only did what the server asked,
and both notices can be given on the same day.

It happens at depth too. Announce a required `depot` of a record with an optional `code`, then make
`depot` optional and give its record a required `bay`. The second notice has `"types":{}`, and
publishing gets 201.

This differs from the first question above, where the draft has become safe, which NOTES.md allows.
I saw steps 1 to 3 on the built server, and all four in a scene that runs the committed code on a
simulated clock.

### What I tried
- Several notices for one draft, with revisions between them that change a type or a route.
- 120 open notices on a description of 1,000 operations, and notices at the tracing limit, with 12
  to 16 callers reading `/`, `/notices` or `/warnings` at once. All got 200.
- Odd text and reordered descriptions across a kill and a rewrite of the journal. Every reply that I
  compared was the same, byte for byte.
- Two servers on one folder, a folder reached through a link or replaced while in use, a limit on
  file size, and a low `STET_MEMORY`. No acknowledged write was lost.
- Idempotency keys: ten repeats at once, another caller's key, a retry after conflicts, and a repeat
  after a demotion.
- Races: 25 notices, 20 revisions, 220 new drafts, a notice against a discard, and two admins who
  demote each other.
- The edges of `days`, `message` and `NOTICE_DAYS`, one partner with 8,000 registrations, and the
  example in README.md as it's written.

I had no browser either.

### For the owner to decide
All were seen, and the worst is first.

1. **Nobody can see who has a role, so a bad admin can't surely be shut out.** README.md says to
   "demote anyone whom they promoted, too". But no route lists members or shows another's role, and
   the log gives only a member's id, which `PUT /members/:name/role` answers with 404. I added a new
   admin and demoted the bad one. An account that the bad one had promoted then demoted the new
   admin. Its name was in the store's files, but not in the log. Should an admin be able to list
   the staff?
2. **A draft can go back to a route that its later notice replaced.** Give notice that `getOrder`
   moves to `/v2/orders/:id`, and ten days later that it moves to `/v3/orders/:id`. Once both have
   run, revise the draft back to `/v2`, and publishing gets 201 at once. Partners who followed the
   newer notice break. Going back on a type gets `needs_notice`, but rule 8 doesn't cover routes.
3. **Notices of other changes can hold a draft for a year.** Among 1,500 linked types and 1,000
   operations, a draft removes `Type0.field20` with 30 days' notice. Once 17 other drafts each have
   a year's notice for `field20` of some other type, its `ready_at` jumps by 11 months. NOTES.md
   gives this limit, but the review doesn't say that it was reached, or which notice is waited for.
4. **A notice reads the same whether one field loses data or two do.** Give `Order` a `seller` of
   type `Customer`. A draft that takes `address` from `buyer` alone, and one that takes it from both,
   each show just `output.buyer`. README.md says that a path is one example, but a partner who reads
   only `seller` can't tell whether they're affected.
