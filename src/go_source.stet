// A Go package, as go/parser and go/types see it. go_source.go answers the port. It only describes
// the code, and every verdict is reached in Stet.

pub data SourceFile {
  name: Text,
  text: List<u8>,
  is_from_folder: Bool = false,  // As with `go build`, build constraints may then leave it out.
}

pub data Position { file: Text, line: Int }

// These are positions in a Package's lists.
pub type TypeId = Size
pub type FunctionId = Size

// Each variable, and each expression that makes something, has a number of its own.
pub type Site = Size

// Break, continue and return all leave a labeled block.
pub type Label = Size

pub data Package { types: List<Type>, functions: List<Function>, methods: List<Method> }

pub fn Package.without_pointer(self, type_id: TypeId) -> TypeId {
  if @types[type_id].shape is :pointer(target) { target } else { type_id }
}

pub data Type {
  name: Text,
  shape: Shape,
  // It's declared with //snapshot:immutable, or is a standard type that counts as that.
  is_immutable: Bool,
  // It holds nothing of the document, so its shape is a record with no fields.
  is_lock: Bool = false,
  // the other types that are put in interfaces, and that may be this one by another spelling
  spellings: List<TypeId> = [],
}

pub type Shape =
  | scalar  // a number, a bool, a string or a time
  | record(fields: List<Field>)
  | pointer(target: TypeId)
  | slice(item: TypeId)
  | array(item: TypeId, length: Int)
  | map(key: TypeId, item: TypeId)
  | channel
  | function
  | interface(holds: Holdings)
  | parameter  // a generic type's parameter
  | opaque     // an imported type, of which nothing is known

pub data Field {
  name: Text,
  type_id: TypeId,
  is_marked: Bool = false,  // It's declared with //snapshot:skip, as no part of a snapshot.
}

pub data Holdings {
  implementers: List<TypeId>,  // the package's types that have the interface's methods
  is_open: Bool,               // It may hold other types too.
  boxed: List<TypeId>,         // the types that the functions here could put in it
}

// A method that has one of the names that were asked for.
pub data Method {
  owner: Text,
  name: Text,
  position: Position,
  function: FunctionId?,  // This is none unless the method's one result is of its own type.
}

// Something that can't be followed. `reason` completes "it's unknown because of …".
pub data Doubt {
  position: Position,
  reason: Text,
  is_imported_name: Bool = false,  // In a number or a string, that counts as a constant.
  is_about_zero: Bool = false,     // It's only that a recursive copier may be passed a zero.
}

pub data Function {
  name: Text,
  position: Position,
  parameters: List<Variable>,  // A method's receiver is the first.
  results: List<Variable>,
  body: Body,
}

pub data Variable { site: Site, type_id: TypeId }
pub type Body = followed(statement: Statement) | unfollowed(doubt: Doubt)

// Go's statements and expressions are reduced to the few that follow, with nothing left implicit.
pub data Statement { position: Position, action: Action }

pub type Action =
  | declare(site: Site, initial: Expr)
  | assign(places: List<Place>, values: List<Expr>)
  | evaluate(operand: Expr)
  | block(label: Label, body: List<Statement>)
  | leave(label: Label)
  | branch(condition: Condition, then: List<Statement>, otherwise: List<Statement>)
  | repeat(each: Loop)
  | stop  // a panic

pub data Loop { site: Site, kind: LoopKind, body: List<Statement> }

// Evaluating `count` or `map` has no effects. The Site is a variable that the loop declares.
pub type LoopKind =
  | endless
  | counted(count: Expr, index: Site)  // once for each index below the count, in any order
  | keyed(map: Expr, key: Site)

pub type Condition =
  | is_zero(operand: Expr)
  | is_true(operand: Expr)
  | is_positive(operand: Expr)
  | holds(operand: Expr, type_id: TypeId, interface: TypeId)  // The last is the operand's type.
  | negation(inner: Condition)
  | conjunction(first: Condition, second: Condition)

// Something that has an address.
pub type Place =
  | local(site: Site)
  | temporary(site: Site, initial: Expr)  // a new variable
  | global(doubt: Doubt)
  | target(pointer: Expr)
  | member(owner: Place, name: Text)
  | slice_item(list: Expr, index: Expr)         // An array is sliced first.
  | map_item(map: Expr, key: Expr, site: Site)  // The site is for the zero that a nil map gives.

pub type Expr =
  | zero                                // nil, 0, "", false, or a struct of those
  | number(value: Int)                  // a constant that may be a length
  | truth                               // true
  | constant                            // any other constant
  | computed(operands: List<Expr>)      // any other number, bool or string
  | converted(operand: Expr)            // a number as another type
  | characters(site: Site, text: Expr)  // a string as a new slice of bytes or runes
  | text_of(list: Expr)                 // bytes or runes as a string
  | test(condition: Condition)          // a bool whose operands may not all be evaluated
  | content(place: Place)
  | address(place: Place)
  | record(members: List<Member>)
  | array(items: List<Expr>)                           // Each of its items is one of these.
  | list(site: Site, length: Expr, items: List<Expr>)  // a new slice, of zeros if none are given
  | map(site: Site, entries: List<Entry>)
  | length(container: Expr)
  | slice_of_array(array: Place, length: Int)
  | reslice(list: Expr, low: Expr, high: Expr?)
  | append(site: Site, list: Expr, more: Expr)
  | copy_items(to: Expr, from: Expr)
  | remove_items(container: Expr)
  | box(site: Site, type_id: TypeId, value: Expr)  // an interface that holds the value
  | unbox(operand: Expr, type_id: TypeId, or_zero: Bool)
  | function(id: FunctionId)
  | call(site: Site, callee: Expr, arguments: List<Expr>)
  | after(effect: Expr, value: Expr)
  | unfollowed(doubt: Doubt, operands: List<Expr>)
  | imported(doubt: Doubt, operands: List<Expr>)  // a call of imported code
  | unknown(doubt: Doubt, operands: List<Expr>)   // the same, but it may be a part of an operand
  | hidden(doubt: Doubt, operand: Expr)           // a value as one of an opaque type

pub data Member { name: Text, value: Expr }
pub data Entry { key: Expr, item: Expr }

// The files aren't one package that compiles. If they have imports, few mistakes lead to this.
pub data InvalidPackage { messages: List<Text> }

pub port GoSource {
  // Methods' names are compared without regard to case.
  load(files: [SourceFile], method_names: [Text]) readonly -> Package fails InvalidPackage
}
