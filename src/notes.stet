// A computed value has no source in the original. Its notes say how it's tied to the original all
// the same, which matters once it's an item or a key. tallies.stet says why.
import ./routes { Route }

pub type Note =
  | input(Route)       // What's computed or foreign here was worked out from that.
  | stored_for(Route)  // This item or key was stored while a loop was at that one.

// A note can show a fault, and of two that are equally bad, the one that was traced first is
// reported. So each note has a turn, which is how many of its value's sources came before it.
pub type Notes { turns: Map<Note, Size> = Map() }

// As with a value's sources, their order doesn't make them different.
Notes is Equal {
  fn equals(self, other: Self) -> Bool {
    @turns.size == other.turns.size and @turns.all((note, _) => other.turns.has(note))
  }
}

pub fn Notes.new() -> Notes { Notes {} }
pub fn Notes.is_empty(self) -> Bool { @turns.is_empty() }
pub fn Notes.has(self, note: Note) -> Bool { @turns.has(note) }
pub fn Notes.all(self) -> List<Note> { @turns.keys() }

pub fn Notes.with_turns(self) -> List<(Note, Size)> {
  @turns.map((note, turn) => (copy note, turn))
}

// Those that came before the source at this position.
pub fn Notes.before(self, position: Int) -> List<Note> {
  @turns.filter_map((note, turn) => if turn <= position { copy note } else { none })
}

pub fn Notes.has_inputs(self) -> Bool {
  claim result == any note in @all() { note is :input(_) }

  @turns.any((note, _) => note is :input(_))
}

pub fn Notes.inputs(self) -> List<Route> {
  @turns.filter_map((note, _) => if note is :input(route) { copy route } else { none })
}

pub fn Notes.stored_for(self) -> List<Route> {
  @turns.filter_map((note, _) => if note is :stored_for(route) { copy route } else { none })
}

// A note that's there already keeps its turn.
pub fn Notes.add(edit self, note: Note, turn: Size) { _ = @turns.get_or_insert(note, turn) }

pub fn Notes.add_all(edit self, more: Notes) {
  for note, turn in more.turns { @add(note, turn) }
}

pub fn Notes.retain(edit self, keeps: fn(Note) -> Bool) { @turns.retain((note, _) => keeps(note)) }

pub fn Notes.change_each(edit self, change: fn(Note) -> Note) {
  if @is_empty() { return }
  for note, turn in replace(edit @turns, Map()) { @add(change(note), turn) }
}

pub fn Notes.change_turns(edit self, change: fn(Size) -> Size) {
  var last: (Size, Size)? = none  // Notes in a row mostly have the same turn.
  for _, edit turn in @turns {
    changed = if last is some((before, after)) and before == turn { after } else { change(turn) }
    last = (turn, changed)
    turn = changed
  }
}

pub fn Note.map_route(self, change: fn(Route) -> Route) -> Note {
  match self {
    :input(route) => :input(change(route))
    :stored_for(route) => :stored_for(change(route))
  }
}
