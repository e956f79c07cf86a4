// A Go package, as go/parser and go/types see it. go_source.go answers the port. It only describes
// the code, and every verdict is reached in Stet.

pub data SourceFile {
  name: Text,
  text: List<u8>,
  is_from_folder: Bool = false,  // As with `go build`, build constraints may then leave it out.
}

pub data Position { file: Text, line: Int }

// These are positions in a Package's lists.
pub type TypeId = Size

pub data Package { types: List<Type>, methods: List<Method> }

pub data Type {
  name: Text,
  shape: Shape,
  is_immutable: Bool,  // It's declared with //snapshot:immutable.
}

pub type Shape =
  | scalar  // a number, a bool or a string
  | record(fields: List<Field>)
  | pointer(target: TypeId)
  | slice(item: TypeId)
  | array(item: TypeId, length: Int)
  | map(key: TypeId, item: TypeId)
  | channel
  | function
  | interface
  | parameter  // a generic type's parameter

pub data Field { name: Text, type_id: TypeId }

// A method that has one of the names that were asked for.
pub data Method {
  owner: Text,
  name: Text,
  position: Position,
  result: TypeId?,  // This is none unless the method's one result is of its own type.
}

// The files aren't one self-contained package that compiles.
pub data InvalidPackage { messages: List<Text> }

pub port GoSource {
  // Methods' names are compared without regard to case.
  load(files: [SourceFile], method_names: [Text]) readonly -> Package fails InvalidPackage
}
