// Each file in testdata/ is a Go package. Above each method to check is a line that lists all of
// its faults, such as `// want: .Tags shared, .Title omitted` or `// want: nothing`. If an
// omitted field's reason names the one that it's filled from, that follows, as in `omitted (Name)`.
// One that has a constant instead is `omitted (constant)`.
import ./go_source { GoSource, SourceFile }
import ./report { Heading, MethodReport }
import ./rules/faults { as_listed, faults_of }

const packages = embed "testdata/"

// Returns a line for each method whose faults aren't the ones that it lists.
fn surprises(file_name: Str) -> List<Text> {
  (_, code) = packages.first_where(((name, _)) => name == file_name) else panic("no such file")
  lines = (code.utf8() else panic("Go is UTF-8")).lines()
  var wanted = Map<Int, Text>(), names = List<Text>()
  for at, line in lines {
    faults = line.strip_prefix("// want: ") else continue
    (_, some(after_receiver)) = lines[at + 1].cut_text(") ") else panic("a method comes next")
    wanted[at + 2] = faults
    names.push(after_receiver.cut('(').0)
  }

  package = GoSource.load([SourceFile { name: file_name, text: copy code }], names)
  expect package.methods.size == wanted.size
  var classifier = Classifier(package, keeps_fresh: false)
  package.methods.filter_map(method => {
    heading = Heading { owner: method.owner, name: method.name, position: method.position }
    function = method.function else panic("not a copy")
    checked = MethodReport(heading, classifier.classify(function, method.owner))
    faults = checked.findings.map(as_listed)
    got = if faults.is_empty() { "nothing" } else { faults.join(", ") }
    if got == wanted[method.position.line] { none } else { heading.line(got) + checked.text() }
  })
}

expect surprises("assignments.go") == []
expect surprises("branches.go") == []
expect surprises("containers.go") == []
expect surprises("loops.go") == []
expect surprises("calls.go") == []
expect surprises("recursion.go") == []
expect surprises("interfaces.go") == []
expect surprises("generics.go") == []
expect surprises("places.go") == []
expect surprises("links.go") == []
expect surprises("neighbors.go") == []
expect surprises("unchanging.go") == []
expect surprises("constants.go") == []
expect surprises("hooks.go") == []
expect surprises("imported_types.go") == []
expect surprises("imported_code.go") == []
expect surprises("loans.go") == []
expect surprises("standard.go") == []
expect surprises("copiers.go") == []
expect surprises("limits.go") == []
expect surprises("marks.go") == []

test "a check ends, however many ways there are to go down a recursive type" {
  fields = ["A", "B", "C", "Kids[0]", "Any.(*Node)"][..each(2, 5)]
  step = "switch \{ {fields.map(field => "case n.ID > 1: n = n.{field}").join("; ")} }; "
  descent = each(
    step.repeat(40),
    "for n.ID > 1 \{ {step.repeat(8)} }",
    "for n.ID > 1 \{ {step} }; ".repeat(8),
    "for n.ID > 1 \{ {step}".repeat(3) + "}".repeat(3),
  )

  faults = faults_of("""
    type Node struct\{ ID int; A, B, C *Node; Kids []*Node; Any any }
    type Doc struct\{ Root *Node }
    func (d Doc) Clone() Doc \{ n := d.Root; {descent}; return Doc\{n} }
    """)

  expect faults.map(as_listed) == [".Root shared"]
}
