# Notes
There's no open question about the spec.

## Rules that must always hold
A dagger (†) marks a rule with known exceptions, which [README.md's limits](README.md#limits) give.
1. A field through which later typing could alter a snapshot is never called fresh, however its type is
   spelled and whichever folders are named. What can't be followed is unknown, and a run with an unknown
   field doesn't pass. Nothing imported is taken on trust, beyond the standard names that README.md
   lists and the types that are declared unchanging. †
2. Copying a list of pointers never counts as copying what they point to.
3. Sharing a string, or a type that's declared unchanging, is never a fault.
4. A field, an item or an interface's contents that a method forgets is reported by its full path, even
   if it could have been shared. No constant, computed item, inner loop or empty struct hides that.
   Only a mark excuses it. †
5. A field that, on any path, gets another field's contents in place of its own is never called fresh,
   even through a conversion. If it's omitted and the other field is beside it, its reason names that
   field, or one of several, whatever its type and even if the copy may also leave it empty. †
6. A reason never names a field that the value didn't come from, so a right copy isn't told that a field
   is filled from another. But a right copy that can't be told from a slip is reported as that slip,
   since rules 4 and 5 come first. †
7. Checking a recursive type comes to an end.
8. Each faulty field is reported once per method.
9. A standard copier gets the same verdicts as the loop that it stands for, and locking never changes one.
10. A package that compiles is never refused for what it imports.
11. A field that's marked `//snapshot:skip`, and is left out or reset to a constant, never fails a run,
    unless the reset can't be followed. The mark excuses no field beside it, nor one of the same name in
    another type. †

## Other rules
**What's read**
- A folder's subfolders, its `_test.go` files, names that begin with `_` or `.`, and files that build
  constraints exclude on this machine, aren't read. A file that's named on the command line always is.
- Two spellings of one folder are one, and it's read once. A linked file belongs where its link is. A
  folder with no Go files isn't a second one. A file that's named twice declares its names twice.
- Even with imports, files of two packages, a method that's declared twice, a method of no declared type
  and generics that grow without end are refused.

**What's reported**
- If paths through a method disagree, shared wins over unknown, unknown over omitted, and omitted over
  fresh. Among an omitted field's reasons, one that names the field beside it comes first, and one that
  says it may be empty comes last.
- Nothing is listed below a field that's wholly shared, omitted or unknown. If that's so of the copy
  itself, as with `return d`, there's one line for the type.
- `Header.Runs` and `Footer.Runs` are separate fields. Inside a recursive type, where there's no end to
  the paths, a declared field is reported once, at the nearest path that has its worst verdict. A reason
  is about the path on its line, and not the same declared field further down.

**Unchanging types and marks**
- Above an alias of a generic type, `//snapshot:immutable` declares just the instances that the alias
  names. Above an alias of a type that has no name, it does nothing.
- If a field's type takes several lines, its mark may end the first or the last. Of fields that share a
  line, as in `A int; B int`, a mark above is the first's, and one at the end is the last's.
- A mark goes with its struct, into a type that's defined as that one and each instance of a generic one.

**Fields that are empty, constant or computed**
- An unmarked field that's cleared or left with a constant on any path is omitted, even on purpose. A
  function that captures nothing is a constant, so that goes for a default hook too, and for the items of
  a container that has nothing but such functions.
- `true` is fresh where the original's own field was found to be true.
- A field may be left empty where the method has found the original's to be nil or empty, but not for
  another field of the same name. An empty slice or map that isn't nil still may not be shared.
- A condition is only understood if it tests for nil, zero, true, a length of 0 or a type.
- A pointer may not be left nil because what it points to is zero. An interface may, if it's known to
  hold a zero. A helper's nil result only shows that a field is nil if it returns nil for nothing else.
- After `v, ok := x.(T)`, `v` may be empty, unless the next thing is an `if` that begins by testing `ok`.
- A struct or an array that holds only empty structs may be left out. So may a struct whose unmarked
  fields may all be left out. A list of any of these has to keep its length.
- What's converted, between numbers or between text and a list, is from the same place as before. A
  test of it shows nothing about that place.
- An unmarked field is unknown if a recursive helper fills it from an argument that may be zero.

**Lists and maps**
- Dropping any items but nil pointers is an omission, and so is putting a constant or a loop's index in
  place of an item or a key. An item's field may be numbered from the index.
- What's only added to a container is fresh, even a struct of constants, and makes up for nothing that
  the container lacks. That includes a default list that's set only where the original's is empty. But a
  zero under a map's constant key is omitted.
- Computed items and keys count as added, unless they stand for the original's. So do those from a
  parameter, a package variable or code that isn't followed. They stand for the original's in two cases:
  - A loop over that very container stores one for each of its own. A key also has to be worked out from
    its entry, or counted by `++`. A loop that stops early or keeps only the last gets the verdict that it
    would with plain items.
  - They come all at once, from a string or from code that isn't followed, and are worked out from the
    whole list. A list that's a package variable or a parameter never is.
- A loop may make a list or a map on its first item, under a test that the copy's own is still nil.
- A slice that's kept from before an `append` to it is unknown. So is a variable or a field in which a
  loop writes over what it got from earlier items, once the iteration has ended.
- What's read from a container by an index that may pass over other items is unknown, even if the
  container is one that the method has filled with copies.
- A list that may be shared is unknown if the copy has only a slice of it, as with `d.Palette[1:]`.

**Fields that are filled from the wrong place**
- A field that's filled from the one beside it is omitted, even as a fallback when the original's is
  empty. A container's items are unknown instead.
- If it's filled from anywhere else, the reason gives the source's path from the type's name to its last
  field. If the line names a helper, that may be the type that the helper copies. Two types that one
  interface may hold are different places.
- What's built field by field is unknown in each field that's from the wrong place. If the pointer, list
  or interface around it is omitted, its reason names the field beside it, so long as all that it has
  of the original's may be from the same fields of that one.
- A field that's filled from its own place, under a test of the wrong field, is told that the copy may
  leave it empty.
- A link from a copied child back to the copy, or to a part of it that holds the child, is fresh. Any
  other object that's put in two fields is in the wrong place in one of them. Since a struct may be
  returned by value, a link may be to another of its type that has nothing but that struct's contents.
- `c.Anchor = &c.Point` is fresh if `Point` was filled field by field, and omitted if it was assigned whole.

**Writes to the original**
- Whatever a method stores in the original, as by adding the copy to its history, is shared.
- What it reads from a place there after writing to it is unknown. But if it wrote a constant other than
  zero, that's a constant, and if what it wrote was computed, it's fresh.

**Interfaces**
- A copy is unknown if it's an interface that holds neither the original's type nor a pointer to that.
- In an interface, a struct that may be left out, or a pointer to one, is omitted unless the original's is
  nil there or can hold no other type, or it's only added to a container. `T` and `*T` count as one type.
  A lock is fresh there too.
- An interface with methods may be shared if all of the package's types that fit it may. A shared `any`,
  function or type parameter is unknown.
- An interface may hold anything if its methods are all exported and any code in the package puts an
  imported value in it, or if a type may get its methods from an imported one that it embeds.

**Imports**
- An import that isn't renamed goes by the name in the file that's most like its path. If a name could
  be any of several imports, its types are none of theirs, so they aren't declared unchanging with them.
- A type that's defined as a lock or a time is one. One that's defined as any other imported type that
  isn't a number, even `regexp.Regexp`, may hold anything. Nothing is listed inside such a type.
- An imported name that's only read is a constant in an imported type that's declared unchanging, as that
  may be a number, but not in a pointer to one. A hook that's left with one is unknown.
- A field that's read from an imported value is unknown, even a string, and so is an item of an imported
  type. So is a literal of an imported type, unless it's empty, and then it's a zero.
- Imported code that's given a field's address leaves just that field unknown, whatever is put there
  later. Calling a method of an imported type gives it the address, unless the type is unchanging, or it's
  a time that isn't being decoded.
