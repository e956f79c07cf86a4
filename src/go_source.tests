// These tests call the real Go code, in its sandbox.

fn file(name: Str, text: Str, is_from_folder: Bool = false) -> SourceFile {
  SourceFile { name, text: copy text.bytes, is_from_folder }
}

fn load(code: Str) -> Package {
  GoSource.load([file("doc.go", "package doc\n{code}")], ["clone"])
}

test "a recursive type's slices, maps and pointers are mapped" {
  package = load("""
    type Node struct \{ Children []*Node; Marks map[string]Mark; _ int }
    //snapshot:immutable
    type Mark struct \{}
    func (n *Node) Clone() *Node \{ return n }
    """)

  expect package.types.map(each => each.name)
    == ["*Node", "Node", "[]*Node", "map[string]Mark", "string", "Mark"]

  fields: List<Field> = [
    Field { name: "Children", type_id: 2 },
    Field { name: "Marks", type_id: 3 },
  ]
  expect package.types.map(each => each.shape)
    == [:pointer(1), :record(fields), :slice(0), :map(4, 5), :scalar, :record([])]

  expect package.types.filter(each => each.is_immutable).map(each => each.name) == ["Mark"]
}

test "a method is found by its name, and has to return its own type" {
  package = load("""
    type A struct \{}
    type B struct \{}
    func (a A) clone() *A \{ return &a }
    func (a A) Next() A \{ return a }
    func (b B) Clone() A \{ return A\{} }
    """)

  expect package.methods.map(each => (each.owner, each.position.line, each.function is not none))
    == [("A", 4, true), ("B", 6, false)]
}

test "a method that returns a type parameter doesn't return its own type" {
  package = load(`type Box[T any] struct{ V T }; func (b Box[T]) Clone() T { return b.V }`)
  expect package.methods[0].function is none
}

test "a package that doesn't compile by itself is refused" {
  expect load("type") fails InvalidPackage { .. }
  expect load("var x Missing") fails InvalidPackage { messages: ["doc.go:2:7: undefined: Missing"] }
  expect load(`import "fmt"`) fails InvalidPackage {
    messages: [`doc.go:2:8: the package has to be self-contained, but it imports "fmt"`],
  }
}

test "build constraints leave out a folder's files, but not one that's named" {
  text = "//go:build ignore\n\npackage doc"
  expect GoSource.load([file("doc.go", text)], []) succeeds
  expect GoSource.load([file("doc.go", text, is_from_folder: true)], []) fails InvalidPackage {
    messages: ["there are no Go files to check"],
  }
}

fn body_of(statements: Str) -> Body {
  package = load("""
    type Base struct \{ Next *Doc }
    type Doc struct \{ *Base }
    func (d *Doc) Clone() (c *Doc) \{ {statements} }
    """)

  package.functions[0].body
}

test "a selector's embedded fields and pointers are spelled out" {
  :followed(Statement { action: :block(label, [assignment, leave]), .. }) =
    body_of("return d.Next") else panic("a return is an assignment and a jump")

  expect leave.action == :leave(label)
  expect assignment.action is :assign(
    [:local(_)],
    [:content(:member(:target(:content(:member(:target(:content(:local(_))), "Base"))), "Next"))],
  )
}

test "a function with a goto isn't followed" {
  expect body_of("goto end; end: return") is :unfollowed(_)
}

test "a long sum or a long case is followed" {
  terms = List.filled_by(1000, n => "len(x) + {n}")
  expect body_of("var x []int; _ = {terms.join(" + ")}; return") is :followed(_)
  expect body_of("var x []int; switch 1 \{ case {terms.join(", ")}: }; return") is :followed(_)
}

test "nesting of any depth is either followed or given up on" {
  depth = each(1, 75, 76, 77, 78, 79, 80, 81, 82, 120, 1000)
  body = body_of("{"if d == nil \{ return } else ".repeat(depth)}\{ c = d }; return")
  if depth <= 75 { expect body is :followed(_) }
  if depth >= 120 { expect body is :unfollowed(_) }
}
