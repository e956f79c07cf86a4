import ./go_source { GoSource, SourceFile }

fn verdict_on(type_name: Str) -> Verdict? {
  code = """
    package doc
    //snapshot:immutable
    type Style struct \{ Fonts []string }
    //snapshot:immutable
    type Frozen []int
    type Thawed Frozen
    type Alias = Style
    type Doc struct \{ Field {type_name} }
    func (d Doc) Clone() Doc \{ return d }
    """

  package = GoSource.load([SourceFile { name: "doc.go", text: copy code.bytes }], ["Clone"])
  doc = package.types.first_where(each => each.name == "Doc") else panic("Clone returns it")
  :record([field]) = doc.shape else panic("Doc has one field")
  verdict_if_assigned(package, field.type_id)
}

test "strings and unchanging types may be shared" {
  expect verdict_on(each("string", "int", "Style", "*Style", "*Alias", "Frozen", "*struct\{}"))
    == :fresh
}

test "what holds them may not be" {
  expect verdict_on(each("*string", "[]string", "[]*Style", "**Style", "Thawed", "map[int]Style"))
    == :shared
}

expect verdict_on("chan int") == :shared
expect verdict_on(each("func()", "any")) == :unknown
expect verdict_on("[2]*int") is none
