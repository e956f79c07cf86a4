import ./go_source { GoSource, SourceFile }

fn verdict_on(type_name: Str, declarations: Str = "") -> Verdict? {
  code = """
    package doc
    //snapshot:immutable
    type Style struct \{ Fonts []string }
    //snapshot:immutable
    type Frozen []int
    type Thawed Frozen
    type Alias = Style
    {declarations}
    type Doc struct \{ Field {type_name} }
    func (d Doc) Clone() Doc \{ return d }
    """

  package = GoSource.load([SourceFile { name: "doc.go", text: copy code.bytes }], ["Clone"])
  doc = package.types.first_where(each => each.name == "Doc") else panic("Clone returns it")
  :record([field]) = doc.shape else panic("Doc has one field")
  verdict_if_assigned(package, field.type_id)
}

test "strings and unchanging types may be shared" {
  expect verdict_on(each("string", "int", "Style", "*Style", "*Alias", "Frozen", "*struct\{}"))
    == :fresh
}

test "what holds them may not be" {
  expect verdict_on(each("*string", "[]string", "[]*Style", "**Style", "Thawed", "map[int]Style"))
    == :shared
}

expect verdict_on("chan int") == :shared
expect verdict_on(each("func()", "any")) == :unknown
expect verdict_on("[2]*int") is none

const lists: List<Text> = ["[]int", "Tabs", "Stops", "Pairs[int, int]", "Pairs[int, bool]"]

// What follows an alias's name, and those of the lists that it's a name for.
const aliases: List<(Text, List<Text>)> = [
  ("= Tabs", ["Tabs"]),
  ("= Other", ["Tabs"]),
  ("= Stops", ["Stops"]),
  ("= Pairs[int, bool]", ["Pairs[int, bool]"]),
  ("[K, V any] = Pairs[K, V]", ["Pairs[int, int]", "Pairs[int, bool]"]),
  ("[K any] = Pairs[K, K]", ["Pairs[int, int]"]),
  ("[K any] = Pairs[K, bool]", ["Pairs[int, bool]"]),
  ("= []int", []),
  ("= *Tabs", []),
  ("= []Tabs", []),
]

test "a comment above an alias declares exactly the named type that it stands for" {
  (alias, declared) = each(aliases)
  code = """
    type Tabs []int
    type Other = Tabs
    type Stops Tabs
    type Pairs[K, V any] []struct\{ Key K; Value V }
    //snapshot:immutable
    type Name{alias}
    """

  expect lists.filter(name => verdict_on(name, code) == :fresh) == declared
}
