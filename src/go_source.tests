// These tests call the real Go code, in its sandbox.

fn file(name: Str, text: Str, is_from_folder: Bool = false) -> SourceFile {
  SourceFile { name, text: copy text.bytes, is_from_folder }
}

fn load(code: Str) -> Package {
  GoSource.load([file("doc.go", "package doc\n{code}")], ["clone"])
}

test "a recursive type's slices, maps and pointers are mapped" {
  package = load("""
    type Node struct \{ Children []*Node; Marks map[string]Mark; _ int }
    //snapshot:immutable
    type Mark struct \{}
    func (n *Node) Clone() *Node \{ return n }
    """)

  expect package.types.map(each => each.name)
    == ["*Node", "Node", "[]*Node", "map[string]Mark", "string", "Mark"]

  fields: List<Field> = [
    Field { name: "Children", type_id: 2 },
    Field { name: "Marks", type_id: 3 },
  ]
  expect package.types.map(each => each.shape)
    == [:pointer(1), :record(fields), :slice(0), :map(4, 5), :scalar, :record([])]

  expect package.types.filter(each => each.is_immutable).map(each => each.name) == ["Mark"]
}

test "a method is found by its name, and has to return its own type" {
  package = load("""
    type A struct \{}
    type B struct \{}
    func (a A) clone() *A \{ return &a }
    func (a A) Next() A \{ return a }
    func (b B) Clone() A \{ return A\{} }
    """)

  expect package.methods.map(each => (each.owner, each.position.line, each.function is not none))
    == [("A", 4, true), ("B", 6, false)]
}

test "a method that returns a type parameter doesn't return its own type" {
  package = load(`type Box[T any] struct{ V T }; func (b Box[T]) Clone() T { return b.V }`)
  expect package.methods[0].function is none
}

test "a package that doesn't compile by itself is refused" {
  expect load("type") fails InvalidPackage { .. }
  expect load("var x Missing") fails InvalidPackage { messages: ["doc.go:2:7: undefined: Missing"] }
}

test "no package is refused for what it imports" {
  path = each("fmt", "C", "unsafe", "doc", "gopkg.in/yaml.v3", "./near")
  expect load("import {each("", "_", ".", "other")} \"{path}\"") succeeds
}

test "a package with imports may embed a pointer to a generic type" {
  expect load(`import _ "fmt"; type L[T any] struct{}; type Doc struct{ *L[int] }`) succeeds
}

test "with imports, a package is still refused if its methods can't be found or described" {
  code = each(
    "type",
    `func (m Missing) Clone() Missing { return m }`,
    `func (s fmt.State) Clone() fmt.State { return s }`,
    `type L[T any] struct{ A *L[[]T]; B *L[*T] }; func (l L[T]) Clone() L[T] { return l }`,
    `type N int; func f[T any](t T) { f([]T{t}) }; func (n N) Clone() N { f(n); return n }`,
  )

  expect load("import \"fmt\"; var _ = fmt.Sprint; {code}") fails InvalidPackage { .. }
}

test "files of two packages are refused, even with imports" {
  files = [file("a.go", `package a; import _ "fmt"`), file("b.go", "package b")]
  expect GoSource.load(files, []) fails InvalidPackage {
    messages: ["b.go:1:9: b isn't the package a"],
  }
}

fn refusal(first: Str, second: Str) -> List<Text> {
  _ = GoSource.load([file("a.go", first), file("b.go", second)], []) catch e { return e.messages }
  []
}

test "a name that's declared twice is refused in the same way, with imports or without" {
  (first, second, is_refused) = each(
    ("type X int", "type X []int", true),
    ("type X = int", "var Y, X int", true),
    ("const X = 1", `func X() {}`, true),
    (`func X() {}; func X() {}`, "", true),
    (`type T int; func (T) X() {}`, `func (*T) X() {}`, true),
    (`type T int; func (T) X() {}`, `type U int; func (U) X() {}; func X() {}`, false),
    (`func init() {}; var _ int`, `func init() {}; func _() {}`, false),
  )

  messages = ["", `import _ "time"`].map(imports => {
    refusal("package p; {imports}\n{first}", "package p; {second}")
  })

  expect messages[1] == messages[0] and messages[0].is_empty() != is_refused
}

test "build constraints leave out a folder's files, but not one that's named" {
  text = "//go:build ignore\n\npackage doc"
  expect GoSource.load([file("doc.go", text)], []) succeeds
  expect GoSource.load([file("doc.go", text, is_from_folder: true)], []) fails InvalidPackage {
    messages: ["there are no Go files to check"],
  }
}

fn body_of(statements: Str) -> Body {
  package = load("""
    type Base struct \{ Next *Doc }
    type Doc struct \{ *Base }
    func (d *Doc) Clone() (c *Doc) \{ {statements} }
    """)

  package.functions[0].body
}

test "a selector's embedded fields and pointers are spelled out" {
  :followed(Statement { action: :block(label, [assignment, leave]), .. }) =
    body_of("return d.Next") else panic("a return is an assignment and a jump")

  expect leave.action == :leave(label)
  expect assignment.action is :assign(
    [:local(_)],
    [:content(:member(:target(:content(:member(:target(:content(:local(_))), "Base"))), "Next"))],
  )
}

test "a function with a goto isn't followed" {
  expect body_of("goto end; end: return") is :unfollowed(_)
}

test "a long sum or a long case is followed" {
  terms = List.filled_by(1000, n => "len(x) + {n}")
  expect body_of("var x []int; _ = {terms.join(" + ")}; return") is :followed(_)
  expect body_of("var x []int; switch 1 \{ case {terms.join(", ")}: }; return") is :followed(_)
}

test "nesting of any depth is either followed or given up on" {
  depth = each(1, 75, 76, 77, 78, 79, 80, 81, 82, 120, 1000)
  body = body_of("{"if d == nil \{ return } else ".repeat(depth)}\{ c = d }; return")
  if depth <= 75 { expect body is :followed(_) }
  if depth >= 120 { expect body is :unfollowed(_) }
}

// The paths of the marked fields that a type leads to. It mustn't be recursive.
fn marks_in(package: Package, outer: TypeId) -> List<Text> {
  match package.types[outer].shape {
    :record(fields) => fields.flat_map(field => {
      inner = marks_in(package, field.type_id).map(path => "{field.name}.{path}")
      if field.is_marked { [field.name] + inner } else { inner }
    })
    :pointer(inner) | :slice(inner) | :array(inner, _) => marks_in(package, inner)
    :map(key, item) => marks_in(package, key) + marks_in(package, item)
    else => []
  }
}

// Those of a Doc with these fields, where `|` ends a line and `@` is the mark.
fn marks_of(fields: Str, line_end: Str = "\n") -> Text {
  code = """
    import "bytes"
    type Pos struct\{ X int } @
    @
    type Box[T any] struct \{ Item T; Hits int @
    }
    type Ints Box[int]
    type Doc struct \{{fields}}
    func (d Doc) Clone() Doc \{ return d }
    """

  package = load(code.replace("@", "//snapshot:skip").replace("|", "\n").replace("\n", line_end))
  doc = package.types.find_where(each => each.name == "Doc") else panic("Clone returns it")
  marks_in(package, doc).join(" ")
}

const markings: List<(Text, Text)> = [
  ("|A int|@|B int|C int|", "B"),
  ("|A int|B int @|// C is next.|C int|", "B"),
  ("|A int // first|// Above.|@ and why|// Below.|B int|C int|", "B"),
  ("|A, B int `json:\"a\"` /* both */ @\tand why|C int|", "A B"),
  ("|A int; B int @|@|C int; D int|", "B C"),
  ("|Pos @|*bytes.Buffer @|*Box[bytes.Reader] @|", "Pos Buffer Box Box.Hits"),
  ("|A Box[string]|B Ints|X int|Hits int|", "A.Hits B.Hits"),
  ("|_ int @|A int|", ""),
  (`|A struct{ X int } @|B struct { @|X int|}|C []struct {|X int|} @|`, "A B C"),
  (`|A struct { X int @|Y int|}|B struct { C struct { @|X int|}|}|`, "A.X B.C"),
  (`|A struct {|@|X int|}|`, "A.X"),
  ("|A int // snapshot:skip|B int @ped|C int /*snapshot:skip*/|D int // not @|", ""),
  (" @|A int|@||B int|@|", ""),
  (`|A func(|@|x int, @|)|B interface {|@|M() @|}|`, ""),
]

test "a mark is for the field that it's just above, or whose line it ends" {
  (fields, marked) = each(markings)
  expect marks_of(fields, each("\n", "\r\n")) == marked
}

test "structs with no name have their own marks, even if they're otherwise alike" {
  around = each("T", "*T", "[]T", "[2]T", "map[int]T", "map[T]int")
  (marked, plain) =
    (around.replace("T", `struct{ X int @|}`), around.replace("T", `struct{ X int }`))
  expect marks_of("A {marked}; B {plain}") == "A.X"
  expect marks_of("A {plain}; B {marked}") == "B.X"
  expect marks_of("A struct\{ I {marked} }; B struct\{ I {plain} }") == "A.I.X"
}
