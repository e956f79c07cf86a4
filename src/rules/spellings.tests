// How a type is spelled never hides sharing.
import server/scenarios
import ../main { expect_report, one_shared }
import ./faults { as_listed, faults_of, listed }

test "a pointer in an interface is shared, however its method spells an imported type"
    with scenarios {
  code = """
    import (
      "io/fs"
      "os"
    )

    type Part interface\{ mode() fs.FileMode }

    type Link string

    type File struct\{ Data []byte }

    func (Link) mode() fs.FileMode  \{ return os.ModeSymlink }
    func (*File) mode() os.FileMode \{ return 0 }

    type Doc struct\{ Cover Part }

    func New() *Doc \{ return &Doc\{&File\{}} }

    func (d *Doc) Clone() *Doc \{
      c := *d
      return &c
    }
    """

  expect_report(code, 1, [
    "doc.go:20: Doc.Clone: Doc.Cover is shared: the copy has the original's Part",
    one_shared,
  ])
}

// Two types, and whether only an imported name could keep them apart.
const spellings: List<(Text, Text, Bool)> = [
  ("fs.FileMode", "os.FileMode", true),
  ("[32]byte", "[sha256.Size]byte", true),
  ("[]byte", "lib.Bytes", true),
  ("map[Mode][]*fs.PathError", "map[fs.FileMode][]*os.PathError", true),
  ("func(...fs.FileMode) chan<- [size]int", "func(...os.FileMode) chan<- [32]int", true),
  ("List[fs.FileMode]", "List[os.FileMode]", true),
  (`struct{ M fs.FileMode }`, `struct{ M os.FileMode }`, true),
  (`interface{ M() fs.FileMode }`, `interface{ M() os.FileMode }`, true),
  (`interface{ M() }`, `interface{ lib.Mer }`, true),
  ("[]fs.FileMode", "*os.FileMode", false),
  ("[32]int", "[sha256.Size]byte", false),
  ("[2]fs.FileMode", "[3]os.FileMode", false),
  ("map[int]fs.FileMode", "map[string]os.FileMode", false),
  ("func(fs.FileMode)", "func(os.FileMode, int)", false),
  ("chan fs.FileMode", "<-chan os.FileMode", false),
  (`struct{ M fs.FileMode }`, `struct{ N os.FileMode }`, false),
  (`interface{ M() fs.FileMode }`, `interface{ N() os.FileMode }`, false),
  ("Own", "uint32", false),
]

const spelled_types = """
  import ("crypto/sha256"; "io/fs"; "os"; "example.com/lib")
  const size = sha256.Size
  type (Mode = os.FileMode; Own fs.FileMode; List[T any] []T)
  """

// A package in which Part's method returns `wanted`, and File's returns `given`.
fn with_parts(wanted: Str, given: Str, clone: Str) -> Text {
  """
    {spelled_types}
    type Part interface\{ mode() {wanted}; dup() Part }
    type Link string
    type File struct\{ Data []byte }
    type Doc struct\{ Cover Part }
    func (Link) mode() (m {wanted}) \{ return }
    func (*File) mode() (m {given}) \{ return }
    func (l Link) dup() Part \{ return l }
    func (f *File) dup() Part \{ return &File\{f.Data} }
    func twin[T Part](p T) Part \{ return p.dup() }
    func {clone}
    """
}

test "a type fits an interface exactly if only an imported name could keep it from fitting" {
  (one, other, fits) = each(spellings)
  (wanted, given) = each((one, other), (other, one))
  expect listed(faults_of(with_parts(wanted, given, `(d Doc) Clone() Doc { return d }`)))
    == if fits { ".Cover shared" } else { "" }
}

test "a type that fits by another spelling is followed into the interface and out of it" {
  (wanted, given, _) = each(spellings[..2])
  body = each(
    `d.Cover = d.Cover.dup()`,
    `switch f := d.Cover.(type) { case *File: d.Cover = &File{f.Data}; default: d.Cover = f }`,
    `d.Cover = &File{d.Cover.(*File).Data}`,
    `d.Cover = Part(&File{d.Cover.(*File).Data})`,
  )

  expect listed(faults_of(with_parts(wanted, given, "(d Doc) Clone() Doc \{ {body}; return d }")))
    == ".Cover.(*File).Data shared"
}

test "a generic call is unknown if its argument only meets the constraint by another spelling" {
  (wanted, given, _) = each(spellings[..2])
  clone = `(d Doc) Clone() Doc { return Doc{twin(d.Cover.(*File))} }`
  expect listed(faults_of(with_parts(wanted, given, clone))) == ".Cover unknown"
}

test "a copier is checked if its type fits its result by another spelling" {
  (wanted, given, _) = each(spellings[..2])
  expect listed(faults_of(with_parts(wanted, given, `(f *File) Clone() Part { return f.dup() }`)))
    == ".Data shared"
}

test "what's put in an interface is still shared if it's taken out by another spelling" {
  (one, other) = each(
    ("[]fs.FileMode", "[]os.FileMode"),
    ("*[sha256.Size]byte", "*[32]byte"),
    ("[]byte", "[]uint8"),
  )

  taking = each("c.F = v.({other})", "switch f := v.(type) \{ case {other}: c.F = f }")
  faults = faults_of("""
    {spelled_types}
    type Doc struct\{ F {one} }
    func (d Doc) Clone() (c Doc) \{ v := any(d.F); {taking}; return c }
    """)

  expect faults.map(as_listed) == [".F shared"]
}
