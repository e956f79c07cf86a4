# Notes

## Open questions about the spec
- **Should a right copy pass where it can't be told from a slip?** The ticket behind rule 17 also says that
  right copies go on passing. But one that makes `None{}` under `case "none"` looks just like one that
  loses its selection, and so it is with computed items in a loop that isn't understood. Rules 4 and 17
  are taken to win, so these are reported. README.md's limits list them.

## Rules that must always hold
A dagger (†) marks a rule with known exceptions, which [README.md's limits](README.md#limits) give.
1. A field through which later typing could alter a snapshot is never called fresh. What can't be
   followed is unknown, and a run with an unknown field doesn't pass. But where the copy is linked to a
   node that a helper failed to copy, only that node is reported. †
2. Copying a list of pointers never counts as copying what they point to.
3. Sharing a string, or a type that's declared unchanging, is never a fault. Leaving one out is, but
   for rule 14. †
4. A field or an item that a method forgets is reported, by its full path, even if a constant stands in
   its place. Rule 14 is the exception. †
5. Checking a recursive type comes to an end.
6. Each faulty field is reported once per method.
7. A field that, on any path, gets another field's contents in place of its own is never called fresh.
   A conversion never hides which field a value came from. †
8. A method that copies every field from its own place isn't told that one is filled from another,
   unless it can't be told from a slip. Then rule 7 wins, and it's reported.
9. A field that's omitted, and on any path filled from one beside it, is told which one, whatever its
   type, and even if the copy may also leave it empty. If there are several, it's told one of them.
10. A reason never names a field that the value didn't come from, but for the exception in rule 8. A
    struct or an interface that a helper makes from a field counts as filled from that field.
11. Nothing imported is taken on trust. Beyond the standard names that README.md lists and the types
    that are declared unchanging, a field that an imported type or call could leave shared is never
    called fresh. †
12. A standard copier gets the same verdicts as the loop that it stands for, and locking never changes one.
13. A package that compiles is never refused for what it imports, and no rule about imports changes the
    answers for a package that has none.
14. A field that's marked `//snapshot:skip`, and is left out or reset to a constant, never fails a run.
    But a reset that can't be followed stays unknown. README.md's limits give those that are known.
15. A mark excuses no field beside it, nor one of the same name in another type. No rule about marks
    changes the answers for a package that has none. †
16. Neither a type's spelling nor naming a second folder ever hides sharing.
17. A computed item, an inner loop or an empty struct never hides that a list, map or interface has lost
    its contents. †

## Other rules
- A type is declared unchanging by a `//snapshot:immutable` line in its doc comment. The declaration
  is believed, and not checked. Above an alias of a named type, it declares that type, or just the
  instances of a generic one that the alias names. Above any other alias, it does nothing.
- A field is marked by a `//snapshot:skip` line in the comment just above it or at the end of its line.
  If its type takes several lines, that's the first or the last. Of fields that share a line, as in
  `A int; B int`, a mark above is the first's, and one at the end is the last's.
- A mark goes with its struct, into a type that's defined as that one and each instance of a generic one.
- A mark doesn't silence a field that's shared, unknown or filled from another.
- A mark covers all that's inside its field, where anything may be missing or constant, even just some
  of a container's items. Any other fault there is reported by its full path, but no fresh field is listed.
- A copy method is one named Clone, Copy, DeepClone, DeepCopy, Snapshot or Duplicate, in any case, or
  named by `--method`, whose one result is its receiver's type. One with another result, such as
  `(*Doc, error)`, is listed as not checked, and doesn't affect the exit code.
- An unmarked field that's cleared on purpose is omitted, since the snapshot lacks it either way.
- A struct or an array that holds only empty structs may be left out. So may a struct whose other fields
  are all marked, or are such structs, but an array of those is omitted. A list of any of these keeps its
  length.
- `Header.Runs` and `Footer.Runs` are separate fields. Inside a recursive type, where there's no end to
  the paths, a declared field is reported once, at the nearest path that has its worst verdict.
- A folder's subfolders, its `_test.go` files, names that begin with `_` or `.`, and files that build
  constraints exclude on this machine, aren't read. A file that's named on the command line always is.
- Two spellings of one folder are one, and it's read once. A linked file belongs where its link is. A
  folder with no Go files isn't a second one. A file that's named twice declares its names twice.
- A package with nothing to check exits with 2.
- If paths through a method disagree, shared wins over unknown, unknown over omitted, and omitted over
  fresh. A condition is only understood if it tests for nil, zero, true, a length of 0 or a type.
- Nothing is listed below a field that's wholly shared, omitted or unknown. If that's so of the copy
  itself, as with `return d`, there's one line for the type.
- A field may be left empty where the method has found the original's to be nil or empty, but not for
  another field of the same name. An empty slice or map that isn't nil still may not be shared.
- A pointer may not be left nil because what it points to is zero. An interface may, if it's known to
  hold a zero. A helper's nil result only shows that a field is nil if it returns nil for nothing else.
- After `v, ok := x.(T)`, `v` may be empty, unless the next thing is an `if` that begins by testing `ok`.
- A slice that's kept from before an `append` to it is unknown. So is a variable or a field in which a
  loop writes over what it got from earlier items, once the iteration has ended.
- A loop may make a list or a map on its first item, under a test that the copy's own is still nil.
- Dropping a container's nil pointers is accepted. Dropping any other items is an omission, and so is
  putting a constant or a loop's index in place of an item or a key. An item's field may be numbered
  from the index.
- What's only added to a container is fresh, even a struct of constants, and makes up for nothing that
  the container lacks. A map's entry under a constant key counts as added, but a zero there is omitted.
- A computed item or key stands for the original's only if one is stored for each of them, by a loop over
  that very container. It needn't be computed from the item. Any other counts as added. So does one that
  the method is passed, or that's from a package variable or code that isn't followed.
- A loop that stops early, or keeps only the last, gets the verdict that it would with plain items.
- A computed key is stored for each entry only if it's worked out from that entry, or counted by `++`.
- Items that come all at once, from a computed string or from code that isn't followed, stand for a list
  only if they're worked out from the whole of it. Those of a package variable or a parameter never do.
- What's read from a container by an index that may pass over other items is unknown, even if the
  container is one that the method has filled with copies.
- A list that may be shared is unknown if the copy has only a slice of it, as with `d.Palette[1:]`.
- An unmarked field that's left with a constant on any path is omitted, even on purpose. A reason that
  names the field beside it comes first, and one that says it may be empty comes last. `true` is fresh
  where the original's own field was found to be true, and as the value of each copied key of a set.
- A function that captures nothing is a constant, so a hook that's left with a default one is omitted.
  So are the items of a container that has nothing but such functions.
- A default list that's set only where the original's is empty counts as added, and passes.
- What's converted, between numbers or between text and a list, is from the same place as before. A
  test of it shows nothing about that place.
- In a field, any other computed value is fresh, even `c.Version++` on one that wasn't copied. So is a
  number, a string or an unchanging value from code that isn't followed.
- Items' positions aren't checked.
- What a copy method is passed counts as coming from code that isn't followed, so a slice, a map or a
  pointer is unknown. An unmarked field is unknown if a recursive helper fills it from an argument that
  may be zero.
- A copy is unknown if it's an interface that holds neither the original's type nor a pointer to that.
- A field that's filled from another beside it, even as a fallback when the original's is empty, is
  omitted, and the reason gives that field's name. For a container's items, it's unknown.
- What's built field by field is unknown in each field that's from the wrong place. If the pointer, list
  or interface around it is omitted, its reason names the field beside it, so long as all that it has
  of the original's may be from the same fields of that one.
- A field that's filled from its own place, under a test of the wrong field, is told that the copy may
  leave it empty. A reason is about the path on its line, and not the same declared field further down.
- A field that's filled from anywhere else is unknown, whatever the two are called, and the reason
  gives the source's path from the type's name to its last field. If the line names a helper, that may
  be the type that the helper copies. Two types that one interface may hold are different places.
- A link from a copied child back to the copy, or to a part of it that holds the child, is fresh. Any
  other object that's put in two fields is in the wrong place in one of them. Since a struct may be
  returned by value, a link may be to another of its type that has nothing but that struct's contents.
- A pointer to the copy itself is fresh in any field.
- A pointer to one of the copy's own fields, as in `c.Anchor = &c.Point`, counts as a link back to the
  copy. It's fresh if `Point` was filled field by field, and omitted if that was assigned whole.
- Whatever a method stores in the original, as by adding the copy to its history, is shared. What it
  reads from a place there after writing to it is unknown. But if it wrote a constant other than zero,
  that's a constant, and if what it wrote was computed, it's fresh. A helper's write can be missed, as
  README.md's limits say.
- In an interface, a struct that may be left out, or a pointer to one, is omitted unless the original's is
  nil there or can hold no other type, or it's only added to a container. `T` and `*T` count as one type.
  A lock is fresh there too.
- An interface with methods is taken to hold only this package's types, and may be shared if they all
  may. It's taken not to hold a pointer that only the package's callers make. A shared `any`, function
  or type parameter is unknown.
- A type that fits an interface only by README.md's rule on imported names counts as any other that
  fits. That rule takes every imported name, even `time.Duration`, to be perhaps any type or length.
- An interface may hold anything if its methods are all exported and any code in the package puts an
  imported value in it, or if a type may get its methods from an imported one that it embeds.
- Imported code isn't read. In a package with imports, a function that has a mistake isn't followed.
  Files of two packages, a name or a method that's declared twice, a method of no declared type and
  generics that grow without end are still refused.
- An import that isn't renamed goes by the name in the file that's most like its path. If a name could
  be any of several imports, its types are none of theirs, so they aren't declared unchanging with them.
- An imported type that isn't understood may hold anything, and so may a type that's defined as one.
  It's unknown if it's assigned from the original, and omitted if it's left out. Nothing is listed inside it.
- Any other imported function or method is code that isn't followed, but it doesn't hide the faults of
  fields that it doesn't touch. In a number or a string, an imported name that's only read is a constant.
  So it is in an imported type that's declared unchanging, as that may be a number, but not in a pointer to one.
- A field that's read from an imported value is unknown, even a string, and so is an item of an imported
  type. So is a literal of an imported type, unless it's empty, and then it's a zero.
- A hook that's left with an imported name is unknown, since that may be a variable.
- Imported code that's given a field's address leaves just that field unknown, whatever is put there
  later. Calling a method of an imported type gives it the address, unless the type is unchanging, or it's
  a time that isn't being decoded.
- A type that's defined as a lock or a time is one. One that's defined as `regexp.Regexp` isn't unchanging.
