# Notes

## Open questions about the spec
None.

## Rules that must always hold
1. A new required input or a removed output always counts as breaking, however deeply it's nested.
2. A change is traced to every operation that it affects, and to no other.
3. Nothing breaks my calls until that very change has been announced, and its notice period has run.
4. Merely reordering fields reports no change.
5. I'm warned about every operation that I've registered, and about no other.
6. Only staff see drafts, only maintainers publish, and nobody else sees what I've registered.
7. A published edition never changes, and nor does what a notice says.
8. If I build to the type or the route that a notice showed, publishing its draft doesn't break me.
   But a later notice that has run replaces an older one's type or route, and dropping a change
   withdraws that part of its notice.
9. No change is published before the date that any open notice gives for it.
10. Outsiders see nothing of a draft but its notices' breaking changes and the types that those
    need.
11. Nobody may change their own role.
12. Publishing a draft that has a base never undoes a later edition's work, docs included, unless an
    engineer chose that.
13. A merge loses no edit of either side, except by a choice or to keep a type that's in use, and
    invents none. Its result is a valid description.
14. A refused merge changes nothing, and no merge changes a notice or an edition.
15. A restored edition has exactly the description of the one that it names.
16. Only a maintainer or an admin can restore an edition.
17. A refused restore changes nothing, and no restore changes a draft, a notice or a registration.
18. A restore never breaks callers, and can't use a draft's notice.
19. While a notice of a new required input is open, no edition adds it as optional with a type that
    would break me. Rule 8's exceptions don't apply to this.
20. Only an admin sees who is staff.
21. Nothing that an open notice says will be removed goes before its date.

## Other rules
- A server publishes one interface.
- Required fields inside a new operation or a new optional input are safe, since nobody sends them.
- The shortest notice is 30 days, unless the operator sets another.
- Notices are public, and only warnings are narrowed.
- One notice has to cover all of a draft's breaking changes. A notice for another draft doesn't count.
- A notice keeps running through revisions of its draft and through other editions. The draft needs
  a new one if it would now break something else, even the same field by a new path or operation.
- A change of type also needs a new notice if its `before` or `after` would differ, even if the
  drafted type is safe for the announced one.
- A notice doesn't cover a draft that breaks the type in a later one of its notices. It stays up
  with its old type or route, unless it's withdrawn.
- A safe draft never waits, but it can contradict a notice.
- An optional input counts as added wherever the live edition lacks it, even inside an operation or
  a field that's coming back, where the review doesn't list it.
- A draft that contradicts a notice can still be given notices, if it breaks something.
- A notice that was saved before notices showed types has no `new_type` or `types`, and nor has an
  edition of that time. It keeps its date, but covers no new required input, change of type, or new
  input that has become required, and no draft contradicts it.
- A breaking draft waits for all of its own open notices, even if a shorter one covers it.
- It waits for another draft's notice only over the same change, or over what holds a removal.
  Moving an operation doesn't take what it holds, and nor does a change inside a holder's record. A
  field can go before the date for what holds it.
- No notice lists a value that an output's enum loses, so nothing waits for that.
- A draft that breaks nothing can't be given a notice. A draft with open notices can't be discarded.
- A notice and its warnings are deleted once it's withdrawn or its draft is published. They stay if
  another draft makes the same change.
- A draft that has no base is never `behind`. What it would undo shows among its changes, except for
  docs, the names of types and unused types, which it replaces without a word.
- A POST needn't name its base, and one that doesn't takes the live edition. So a stale copy that's
  posted later can undo a corrected doc, which for rule 12 counts as the engineer's choice.
- A draft that's `behind` shows no `ready_at` or `notice_id`.
- A `base_edition` of null names no base. One that's out of range gets 400 `unknown_edition`, even
  if the PUT's `revision` is out of date.
- A merge's refusals come in this order: `draft_changed`, `edition_changed`, `no_base`, 400
  `bad_choice`, `conflicts` and `too_large`. A draft that isn't behind has no conflicts, so any
  choice for it gets 400.
- If both sides switched a type between record and enum, and not alike, it conflicts as a whole.
- Removing a type conflicts with an edit inside it even if the result uses it. It then stays,
  whichever side is taken. A type that the draft removed and that stays goes among the additions.
- A conflict spells out defaults, as a description is shown. Inside something that both sides added,
  it has no `base`, even for an `input` or an `output`.
- Choices aren't remembered, so one request has to settle every conflict. If they don't fit in
  4 MiB, the draft has to be revised first.
- A restore's refusals come in this order: 404, `edition_changed`, `already_live`, 422 `too_complex`
  if it can't be compared with the live edition, `needs_notice`, `contradicts_notice`, and 422 if it
  can't be traced. Its limits are a draft's.
- Renaming an operation or a field is a removal and an addition. Renaming a parameter in a path
  changes the path.
- An output's enum may lose a value without notice. Only a field counts as a removed output.
- A change to a type that no operation uses isn't reported.
- A change shows one shortest path for each operation, though there may be others. A dot in a
  field's name isn't escaped there.
- Two operations may share a method and path, and adding the second is safe.
- Only a live operation can be registered. The registration stays if the operation is removed.
- Passwords can't be changed.
- The last admin can delete their own account, and the server then has to be started with a new
  `ADMIN_NAME`.
- A description may have 1 MiB, not counting spaces or fields that are at their defaults, and its
  request may have 4 MiB. So whatever the server shows can be sent back.
- There may be 200 drafts, and 10 open notices for each, of 1 to 3,650 days.
- A draft that's too much work to compare or to trace gets 422 `too_complex`. It can't be reviewed,
  announced or published, even if it's safe, so it has to be split. If it's behind too, its review
  still gets 422, but publishing it or giving notice gets 409 `behind`.
- Comparing may take 1,048,576 units, which is enough for any description and a copy of it. An
  operation costs 10, and so does each pair of a live type and a drafted one, plus 1 for each field
  or value of either. A link to a nested type costs 4.
- Tracing may take 30 million units. A changed type costs 1 for each link that leads to it, however
  indirectly, and 1 for each byte of its operations' paths. Then each of its changes costs 200,
  or its JSON's bytes without `affects` if that's more, plus, for each operation, 40 and the bytes
  of its name and escaped path. So no list is over 30 MB. In both limits, a type that's an input
  and an output counts twice.
- So no size of list is sure to fit. Among 1,500 types that all lead to each other, with 1,000
  operations, a draft can add a field to about 100 types, which is a list of 12 to 16 MB, and to
  fewer if names or paths are longer. With one operation and 21 links from each type, it's about 450
  types, which is under 150 KB.
- Checking a notice against a draft whose recursive types have since been reshaped can be too
  complex as well. The draft then needs a new notice, and still waits for the old one's date.
- Telling which other notices a draft waits for may take a million units in all, starting with the
  latest date. A notice costs 1 for each of its changes. If one has the kind and member of one of
  the draft's, it also costs about as much as comparing the types in that change's operations. A
  notice of a removal costs up to 1 more for each link, if the draft removes or retypes a member. If
  a link has that member's name, or the draft removes an operation, it too costs about as much as
  comparing the types there. The draft waits for the notice at which the units run out, which for a
  description of 1 MiB may take fewer than 20 such notices.
- Telling whether a draft contradicts a notice may take another million units in all, starting with
  the oldest. A notice costs nothing unless it has a new required input with the name of an optional
  one that the draft adds. It then costs about as much as comparing the types in that change's
  operations, and those that it showed. The review names the notice at which the units run out.
