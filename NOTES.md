# Notes

## Open questions about the spec
Both are places where rule 8 meets another of the owner's rules.
- **May a draft be published while an older notice of its own shows another type?** It may, once a
  later notice with the new type has run its whole period. Meanwhile the old one stays up too,
  unless it's withdrawn, and a partner who builds only to that one is broken.
- **May a draft drop a change whose type was announced?** It may, as if that part of the notice had
  been withdrawn. And a safe draft never waits. So a draft that announced a required `depot` string
  can be revised to just an optional `depot` integer, and be published at once, though partners may
  already be sending strings.

## Rules that must always hold
1. A new required input or a removed output always counts as breaking, however deeply it's nested.
2. A change is traced to every operation that it affects, and to no other.
3. Nothing breaks my calls until that very change has been announced, and its notice period has run.
4. Merely reordering fields reports no change.
5. I'm warned about every operation that I've registered, and about no other.
6. Only staff see drafts, only maintainers publish, and nobody else sees what I've registered.
7. A published edition never changes, and nor does what a notice says.
8. If I build to the type that a notice showed, publishing its draft doesn't break me.
9. No change is published before the date that any open notice gives for it.
10. Outsiders see nothing of a draft but its notices' breaking changes and the types that those
    need.
11. Nobody may change their own role.

## Other rules
- A server publishes one interface.
- Required fields inside a new operation or a new optional input are safe, since nobody sends them.
- The shortest notice is 30 days, unless the operator sets another.
- Notices are public, and only warnings are narrowed.
- One notice has to cover all of a draft's breaking changes. A notice for another draft doesn't count.
- A notice keeps running through revisions of its draft and through other editions. The draft needs
  a new one if it would now break something else, even the same field by a new path or operation.
- A change of type also needs a new notice if its `before` or `after` would differ, even if the
  drafted type is safe for the announced one.
- A notice doesn't cover a draft that breaks the type in a later one of its notices.
- A breaking draft that makes an announced required input optional still has to keep to its type.
- A notice that was saved before notices showed types has no `new_type` or `types`, and nor has an
  edition of that time. It keeps its date, but covers no new required input, change of type, or new
  input that has become required.
- A breaking draft waits for all of its own open notices, even if a shorter one covers it.
- It waits for another draft's notice only over the same change. Removing a whole record isn't the
  same change as removing one of its fields.
- A draft that breaks nothing can't be given a notice. A draft with open notices can't be discarded.
- A notice and its warnings are deleted once it's withdrawn or its draft is published. They stay if
  another draft makes the same change.
- A draft isn't merged with later editions. What it would undo shows among its changes, except for
  docs, the names of types and unused types, which it replaces without a word.
- Renaming an operation or a field is a removal and an addition. Renaming a parameter in a path
  changes the path.
- An output's enum may lose a value without notice. Only a field counts as a removed output.
- A change to a type that no operation uses isn't reported.
- A change shows one shortest path for each operation, though there may be others. A dot in a
  field's name isn't escaped there.
- Two operations may share a method and path, and adding the second is safe.
- Only a live operation can be registered. The registration stays if the operation is removed.
- Passwords can't be changed.
- The last admin can delete their own account, and the server then has to be started with a new
  `ADMIN_NAME`.
- A description may have 1 MiB, not counting spaces or fields that are at their defaults, and its
  request may have 4 MiB. So whatever the server shows can be sent back.
- There may be 200 drafts, and 10 open notices for each, of 1 to 3,650 days.
- A draft that's too much work to compare or to trace gets 422 `too_complex`. It can't be reviewed,
  announced or published, even if it's safe, so it has to be split.
- Comparing may take 1,048,576 units, which is enough for any description and a copy of it. An
  operation costs 10, and so does each pair of a live type and a drafted one, plus 1 for each field
  or value of either. A link to a nested type costs 4.
- Tracing may take 30 million units. A changed type costs 1 for each link that leads to it, however
  indirectly, and 1 for each byte of its operations' paths. Then each of its changes costs 200,
  or its JSON's bytes without `affects` if that's more, plus, for each operation, 40 and the bytes
  of its name and escaped path. So no list is over 30 MB. In both limits, a type that's an input
  and an output counts twice.
- So no size of list is sure to fit. Among 1,500 types that all lead to each other, with 1,000
  operations, a draft can add a field to about 100 types, which is a list of 12 to 16 MB, and to
  fewer if names or paths are longer. With one operation and 21 links from each type, it's about 450
  types, which is under 150 KB.
- Checking a notice against a draft whose recursive types have since been reshaped can be too
  complex as well. The draft then needs a new notice, and still waits for the old one's date.
- Telling which other notices a draft waits for may take a million units in all, starting with the
  latest date. A notice costs 1 for each of its changes. If one has the kind and member of one of
  the draft's, it also costs about as much as comparing the types in that change's operations. The
  draft waits for the notice at which the units run out, which for a description of 1 MiB may take
  fewer than 20 such notices.
