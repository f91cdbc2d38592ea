# Notes

## Open questions about the spec
- **Is a required field breaking if no existing caller can meet it?** The spec says that a new
  required input always is. Here that covers every record that an operation already accepts, even
  below an optional field. But a new operation, or a new optional input whose own record has
  required fields, counts as safe, since nobody sends it yet.
- **How long is a notice period?** The spec doesn't say. The operator sets the shortest one, which
  is 30 days by default, and a maintainer may give a longer one.
- **Who may read a notice?** Notices are "published", so anyone may. It's a partner's warnings that
  are narrowed to the operations that they've registered.
- **Should a notice show and fix the type of a new required input?** It only names the field. So
  `depot` can be announced as a string, and be published as a list of records on the day that the
  notice ends. Showing its structure would make more of the draft public.
- **Should a notice of a new required input survive publishing that field as optional?** That's how
  partners can get ready, but today the draft then needs a new notice and a new period.
- **Should a warning list every field that a change reaches?** It shows one path for each operation.
  So the notice reads the same whether just `buyer` loses its address, or `seller` does too.
- **May one draft's short notice undercut another's long one?** It does today: a change that was
  announced for a year ahead can be published after 30 days, under a second draft's notice.
- **May two operations have the same method and path?** They may, and adding the second counts as
  safe, even if it requires other inputs. That suits RPC, but elsewhere it could hide a break.
- **Who can remove an admin?** Nobody but that admin, and no password can be changed. So an admin
  who leaves the company, or whose password leaks, keeps the role.
- **Should a safe draft that's too large to trace be published without its list of changes?** Today
  it has to be split.

## Rules that must always hold
1. A new required input or a removed output always counts as breaking, however deeply it's nested.
2. A change is traced to every operation that it affects, and to no other.
3. Nothing breaks my calls until that very change has been announced, and its notice period has run.
4. Merely reordering fields reports no change.
5. I'm warned about every operation that I've registered, and about no other.
6. Only staff see drafts, only maintainers publish, and nobody else sees what I've registered.
7. A published edition never changes, and nor does what a notice says.

## Other rules
- A server publishes one interface.
- One notice has to cover all of a draft's breaking changes. A notice for another draft doesn't count.
- A notice keeps running through revisions of its draft and through other editions. The draft needs
  a new one if it would now break something else, even the same field by a new path or operation.
- A notice names a new required field, but doesn't fix its type. One about a change of type says
  "record" or "enum", and doesn't fix that type's contents.
- A breaking draft waits for all of its own open notices, even if a shorter one covers it.
- A draft that breaks nothing can't be given a notice. A draft with open notices can't be discarded.
- A notice and its warnings are deleted once it's withdrawn or its draft is published. They stay if
  another draft makes the same change.
- A draft isn't merged with later editions. What it would undo shows among its changes, except for
  docs, the names of types and unused types, which it replaces without a word.
- Renaming an operation or a field is a removal and an addition. Renaming a parameter in a path
  changes the path.
- An output's enum may lose a value without notice. Only a field counts as a removed output.
- A change to a type that no operation uses isn't reported.
- A change shows one shortest path for each operation, though there may be others. A dot in a
  field's name isn't escaped there.
- Only a live operation can be registered. The registration stays if the operation is removed.
- An admin can't change an admin's role. The last admin can delete their own account, and the server
  then has to be started with a new `ADMIN_NAME`.
- A description may have 1 MiB, not counting spaces or fields that are at their defaults, and its
  request may have 4 MiB. So whatever the server shows can be sent back.
- There may be 200 drafts, and 10 open notices for each, of 1 to 3,650 days.
- A draft that's too much work to compare or to trace gets 422 `too_complex`. It can't be reviewed,
  announced or published, even if it's safe, so it has to be split.
- Comparing may take 1,048,576 units, which is enough for any description and a copy of it. An
  operation costs 10, and so does each pair of a live type and a drafted one, plus 1 for each field
  or value of either. A link to a nested type costs 4.
- Tracing may take 30 million units. A changed type costs 1 for each link that leads to it, however
  indirectly, and 1 for each byte of its operations' paths. Then each of its changes costs 200,
  or its JSON's bytes without `affects` if that's more, plus, for each operation, 40 and the bytes
  of its name and escaped path. So no list is over 30 MB. In both limits, a type that's an input
  and an output counts twice.
- So no size of list is sure to fit. Among 1,500 types that all lead to each other, with 1,000
  operations, a draft can add a field to about 100 types, which is a list of 12 to 16 MB, and to
  fewer if names or paths are longer. With one operation and 21 links from each type, it's about 450
  types, which is under 150 KB.
- Checking a notice against a draft whose recursive types have since been reshaped can be too
  complex as well. The draft then needs a new notice, and still waits for the old one's date.
