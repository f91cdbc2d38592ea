# Notes

## Open questions about the spec
- **Is a required field breaking if no existing caller can meet it?** The spec says that a new
  required input always is. Here that covers every record that an operation already accepts, even
  below an optional field. But a new operation, or a new optional input whose own record has
  required fields, counts as safe, since nobody sends it yet.
- **How long is a notice period?** The spec doesn't say. The operator sets the shortest one, which
  is 30 days by default, and a maintainer may give a longer one.
- **Who may read a notice?** Notices are "published", so anyone may. It's a partner's warnings that
  are narrowed to the operations that they've registered.

## Rules that must always hold
1. A new required input or a removed output always counts as breaking, however deeply it's nested.
2. A change is traced to every operation that it affects, and to no other.
3. Nothing breaks my calls until that very change has been announced, and its notice period has run.
4. Merely reordering fields reports no change.
5. I'm warned about every operation that I've registered, and about no other.
6. Only staff see drafts, only maintainers publish, and nobody else sees what I've registered.
7. A published edition never changes, and nor does what a notice says.
