// How an interface came to hold a blank of some type, over all the paths on which it does. That's
// all there is to judge the blank by. blanks.stet makes these.
import ./facts { Fact }
import ./routes { Route }

pub data Choice {
  boxed: List<Fact>? = none,      // what was known of the original where the method boxed it
  read_back: List<Fact>? = none,  // the same, if it's since been read out of a container
  is_extra: Bool = false,         // It was only added to a container.
  is_loop_extra: Bool = false,    // The same, by a loop that may have put it in place of an item.
  is_in_doubt: Bool = false,      // It was read back, and may then have been written over.
}

pub fn Choice.is_added(self) -> Bool { @is_extra or @is_loop_extra }

// What's known of the original, if the blank came in just one way.
pub fn Choice.known(self) -> List<Fact>? {
  if @is_added() or @is_in_doubt { return none }
  if @boxed is none { @read_back } else if @read_back is none { @boxed } else { none }
}

// Each of the two is from paths on which some facts hold.
pub fn Choice.join(self, mine: [Fact], other: Choice, theirs: [Fact]) -> Choice {
  if self == other { return self }
  Choice {
    boxed: in_either(given(@boxed, mine), given(other.boxed, theirs)),
    read_back: in_either(given(@read_back, mine), given(other.read_back, theirs)),
    is_extra: @is_extra or other.is_extra,
    is_loop_extra: @is_loop_extra or other.is_loop_extra,
    is_in_doubt: @is_in_doubt or other.is_in_doubt,
  }
}

fn given(earlier: List<Fact>?, known: [Fact]) -> List<Fact>? { facts.both(try earlier, known) }

fn in_either(first: List<Fact>?, second: List<Fact>?) -> List<Fact>? {
  facts.merged(first, second else return first)
}

pub fn Choice.as_extra(self) -> Choice {
  is_extra = @is_extra or @boxed is not none or @read_back is not none
  Choice { is_extra, is_loop_extra: @is_loop_extra, is_in_doubt: @is_in_doubt }
}

// An extra is only that in its container. Outside it, nothing is known of why it was chosen.
pub fn Choice.taken_out(self) -> Choice {
  Choice {
    boxed: if @is_loop_extra { [] } else { none },
    read_back: if @is_extra { [] } else { in_either(@boxed, @read_back) },
    is_in_doubt: @is_in_doubt,
  }
}

pub fn Choice.overwritten(self) -> Choice {
  Choice { ..self, read_back: none, is_in_doubt: @is_in_doubt or @read_back is not none }
}

pub fn Choice.map_routes(self, change: fn(Route) -> Route) -> Choice {
  Choice {
    ..self,
    boxed: @boxed.map(known => facts.map_routes(known, change)),
    read_back: @read_back.map(known => facts.map_routes(known, change)),
  }
}
