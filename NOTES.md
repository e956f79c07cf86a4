# Notes

## Open questions about the spec
- **Does "self-contained" allow the standard library?** It's taken to mean no imports at all, so a
  package that imports even `slices` is refused.
- **How is a type declared unchanging?** By a `//snapshot:immutable` line in its doc comment. The
  declaration is believed, and not checked.
- **What is a copy method?** One named Clone, Copy, DeepClone, DeepCopy, Snapshot or Duplicate, in
  any case, or named by `--method`, whose one result is its receiver's type.
- **Is a field that's cleared on purpose a fault?** It's reported as omitted, since the snapshot
  lacks it either way.
- **Is `Header.Runs` the same field as `Footer.Runs`?** They're reported separately, as each can have
  its own cause. Inside a recursive type, where there's no end to the paths, a declared field is
  reported once.

## Rules that must always hold
1. A field through which later typing could alter a snapshot is never called fresh. What can't be
   followed is unknown, and a run with an unknown field doesn't pass.
2. Copying a list of pointers never counts as copying what they point to.
3. Sharing a string, or a type that's declared unchanging, is never a fault. Leaving one out is.
4. A field that a method forgets is reported, by its full path.
5. Checking a recursive type comes to an end.
6. Each faulty field is reported once per method.
