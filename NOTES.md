# Notes

## Open questions about the spec
None.

## Rules that must always hold
1. A new required input or a removed output always counts as breaking, however deeply it's nested.
2. Merely reordering fields reports no change.
3. A change is traced to every operation that it affects, and to no other. A partner is warned about
   every operation that they've registered, and about no other.
4. Nothing breaks a caller until that very change has been announced, and its notice has run. No
   change comes, and nothing that's to be removed goes, before the date that any open notice gives
   for it. So a restore, which can't use a draft's notice, never breaks callers.
5. Publishing a draft doesn't break whoever built to the type or the route in its notice. But a
   later notice that has run replaces an older one's type or route, and dropping a change withdraws
   that part of its notice.
6. While a notice of a new required input is open, no edition adds it as optional with a type that
   would break whoever built to it. Rule 5's exceptions don't apply to this.
7. Only staff see drafts, and outsiders see nothing of one but its notices' breaking changes and the
   types that those need. Only maintainers and admins publish or restore, and only admins see who is
   staff. Nobody sees another's registrations, or changes their own role.
8. A published edition never changes, and nor does what a notice says. A merge changes only its
   draft, a restore only adds an edition, and neither changes anything if it's refused.
9. A restored edition has exactly the description of the one that it names.
10. Publishing a draft that has a base never undoes a later edition's work, docs included, unless an
    engineer chose that. Posting a stale copy without naming its base counts as such a choice.
11. A merge loses no edit of either side, except by a choice or to keep a type that's in use, and
    invents none. Its result is a valid description.

## Other rules
These are the ones that neither SPEC.md nor README.md gives.

### Changes
- Required fields inside a new operation or a new optional input are safe, since nobody sends them.
- Renaming an operation or a field is a removal and an addition. Renaming a parameter in a path
  changes the path.
- Two operations may share a method and path, and adding the second is safe.
- A change to a type that no operation uses isn't reported.
- If a draft splits a type, a change is listed once for each of the new types that has it.
- A change shows a shortest path for each operation. A dot in a field's name isn't escaped there.

### Notices
- Giving notice is refused in this order: 400 `notice_too_short`, 404, `draft_changed`,
  `edition_changed`, `behind`, and `not_breaking` if the draft breaks nothing.
- A draft with open notices can't be discarded, and gets 409 `has_notices`.
- A notice stays up as it is, even if a later one replaces its type or route, or another draft makes
  its change.
- A change of type needs a new notice if its `before` or `after` would differ, even if the drafted
  type is safe for the announced one.
- An optional input counts as added wherever the live edition lacks it, even inside an operation or
  a field that's coming back, where the review doesn't list it.
- A change inside a holder's record doesn't take that holder, and nor does moving an operation. A
  field can go before the date for what holds it.
- No notice lists a value that an output's enum loses, so nothing waits for that.
- Only a `waiting` draft has a `ready_at`, and only one that's `contradicts_notice` has a
  `notice_id`.

### Merging and restoring
- A `base_edition` of null names no base. One that's out of range gets 400 `unknown_edition`, even
  if the PUT's `revision` is out of date.
- A merge's refusals come in this order: `draft_changed`, `edition_changed`, `no_base`, 400
  `bad_choice`, `conflicts` and `too_large`. A draft that isn't behind has no conflicts, so any
  choice for it gets 400.
- If both sides switched a type between record and enum, and not alike, it conflicts as a whole.
- Removing a type conflicts with an edit inside it even if the result uses it. It then stays,
  whichever side is taken. A type that the draft removed and that stays goes among the additions.
- A conflict spells out defaults, as a description is shown. Inside something that both sides added,
  it has no `base`, even for an `input` or an `output`.
- Choices aren't remembered, so one request has to settle every conflict. If they don't fit in
  4 MiB, the draft has to be revised first.
- A restore's refusals come in this order: 404, `edition_changed`, `already_live`, 422 `too_complex`
  if it can't be compared with the live edition, `needs_notice`, `contradicts_notice`, and 422 if it
  can't be traced. Its limits are a draft's.

### Accounts and registrations
- Only a live operation can be registered. The registration stays if the operation is removed.
- Passwords can't be changed.
- The last admin can delete their own account, and the server then has to be started with a new
  `ADMIN_NAME`.

### Data that early releases saved
- A notice that was saved before notices showed types has no `new_type` or `types`, and nor has an
  edition of that time. It keeps its date, but covers no new required input, change of type, or new
  input that has become required, and no draft contradicts it.
- A draft that was saved before there were bases has none, and merging it gets 409 `no_base` until a
  PUT names one. It's never `behind`. What it would undo shows among its changes, except for docs,
  the names of types and unused types, which it replaces without a word.

### Limits
- A description may have 1 MiB, not counting spaces or fields that are at their defaults, and its
  request may have 4 MiB. So whatever the server shows can be sent back.
- There may be 200 drafts, and 10 open notices for each, of 1 to 3,650 days. A title has 1 to 200
  characters, and a message 1 to 10,000.
- A draft that's `too_complex` can't be announced or published, even if it's safe. If it's behind
  too, its review still gets 422, but publishing it or giving notice gets 409 `behind`.
- Comparing may take 1,048,576 units, which is enough for any description and a copy of it. An
  operation costs 10, and so does each pair of a live type and a drafted one, plus 1 for each field
  or value of either. A link to a nested type costs 4.
- Tracing may take 30 million units. A changed type costs 1 for each link that leads to it, however
  indirectly, and 1 for each byte of its operations' paths. Then each of its changes costs 200,
  or its JSON's bytes without `affects` if that's more, plus, for each operation, 40 and the bytes
  of its name and escaped path. So no list is over 30 MB. In both limits, a type that's an input
  and an output counts twice.
- So no size of list is sure to fit. Among 1,500 types that all lead to each other, with 1,000
  operations, a draft can add a field to about 100 types, which is a list of 12 to 16 MB, and to
  fewer if names or paths are longer. With one operation and 21 links from each type, it's about 450
  types, which is under 150 KB.
- Checking a notice against a draft whose recursive types have since been reshaped can be too
  complex as well. The draft then needs a new notice, and still waits for the old one's date.
- Telling which other notices a draft waits for may take a million units in all, starting with the
  latest date. A notice costs 1 for each of its changes. If one has the kind and member of one of
  the draft's, it also costs about as much as comparing the types in that change's operations. A
  notice of a removal costs up to 1 more for each link, if the draft removes or retypes a member. If
  a link has that member's name, or the draft removes an operation, it too costs about as much as
  comparing the types there. The draft waits for the notice at which the units run out, which for a
  description of 1 MiB may take fewer than 20 such notices.
- Telling whether a draft contradicts a notice may take another million units in all, starting with
  the oldest. A notice costs nothing unless it has a new required input with the name of an optional
  one that the draft adds. It then costs about as much as comparing the types in that change's
  operations, and those that it showed. If the units run out, the draft is `contradicts_notice`,
  and the review names the notice at which they did.
