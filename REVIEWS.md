# Reviews

## 2027-01-07, at 2e48598
**No bug found.**

### What I tried
- Odd descriptions (repeated and misspelled keys, nulls, control characters, markup), edition
  numbers, page cursors and member names.
- A stranger, a demoted engineer, a deleted account whose name is taken again, restarts with a used
  `ADMIN_NAME`, 20 restores at once, and a repeated restore across a kill.
- A journal cut short, after a clean stop and after a kill, and the old release's data.
- Notices, publications and restores near the limits: 30,000 operations, 118,000 enum values, 15,000
  types in a ring, and ten notices of 21 MB. The slowest took 2.3 s, and other writes waited for it.
- 96 random histories of 300 steps, with merges, notices, restores and a kill, against a model of my
  own. Two thirds ran on a scratch build that backdates notices, so that some had run. Elsewhere,
  that build only made the data, and the committed program then served it.

I read the web page as HTML, with no browser.

### For the owner to decide
README.md or NOTES.md allows each of these, but each could hurt a user. All were seen, and all but
the last start with the example shop as edition 1. The worst is first.

1. **A draft can go back on its notice's type at once, by making the input optional.** Give notice
   of a required `NewOrder.depot` of type `string`. Revise that draft to an optional `integer`. It's
   `ready`, publishing gets 201 the same day, and the notice is deleted. A partner who has begun to
   send a string is broken without warning. NOTES.md allows it ("A safe draft never waits"), though
   rule 8 seems to promise otherwise. Another draft can do the same, and the notice then stays up,
   still showing `string`. Should a safe draft have to keep to an announced type?
2. **A field can go before the date on its notice, if its record goes.** One draft's notice keeps
   `Address.zip` for another year. A second draft removes `Customer.address`, and gets 201 once its
   own 30 days have run. `zip` is gone, and `/notices` still gives next year's date for it. Likewise,
   `getOrder` can be moved to another path a year before the date given for its removal.
3. **Many bad editions can't be rolled back.** This is the open question in NOTES.md. A restore
   gets 409 `needs_notice` straight after an edition that added an output by mistake. It also does
   after one that removed `shipped` from `Status`, or the required input `Line.sku`, though README.md
   said that a removal can be undone. The first of those two is the sharper case: the value goes
   with no notice, and takes 30 days to put back.
4. **A break that was rolled back can return the same day.** Two drafts remove `Address.zip`, and
   both notices have run. Publish one, and restore edition 1. Merged, the other is `ready`, and
   publishing it gets 201. Its notice did stay open, but with a date that had already passed.
5. **A later edition's doc can be lost without a word.** Edition 2 corrects a doc, and a copy of
   edition 1 is then posted with no `base_edition`. It's `ready`, with no changes. Or a draft renames
   `Line` to `Item` while edition 2 corrects a doc in `Line`. Taking `live` for that conflict keeps
   the correction only in an unused `Line`, and `Item` has the old doc.
6. **A notice can show unreleased work.** If a new required input has the type `Customer`, the
   public notice also shows an optional field that the draft adds to `Customer`, and that field's
   enum. The review doesn't say which types a notice would show.
7. **A second operation on a live route counts as safe.** Adding another `POST /orders`, with other
   required inputs, is `ready`. The reference would then describe that route in two ways.
8. **A modest edit to a widely shared enum is too complex.** With 1,000 operations that accept and
   return a currency, adding 150 values can be reviewed, but adding 200 gets 422. Each part of the
   split then needs a notice.
