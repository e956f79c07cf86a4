// What a walk has found so far.
part of classify

// The paths whose values are misplaced, and in whose outcomes.
type Slips { places: Set<(Context, Text)> = Set() }

// What's inside a misplaced value isn't fresh, but the slip has been reported already.
fn Slips.hides(self, visit: Visit) -> Bool { @places.any(((_, path)) => visit.is_within(path)) }

// A helper that fills the place rightly on other paths may still have slips of its own.
fn Slips.matching_for(self, visit: Visit) -> Matching {
  claim result == visit.spot.matching
    or result == :by_name and any slip in @places {
      slip.0 == visit.context and is_under(visit.field + visit.within, slip.1)
    }

  is_inside = @places.any(((context, path)) => context == visit.context and visit.is_within(path))
  if is_inside { :by_name } else { visit.spot.matching }
}

// `.Tags[]` is under `.Tags`, but not under `.Tag`.
spec fn is_under(path: [u8], outer: [u8]) -> Bool {
  path == outer or (outer + ['.']).is_prefix_of(path) or (outer + ['[']).is_prefix_of(path)
}

// The worst finding for each declared field of the walk's group, and each path that leaves it.
type Worst { by_field: Map<(Declared?, Text), Finding> = Map() }

fn Worst.all(self) -> List<Finding> { @by_field.values() }

spec fn is_told(finding: Finding, findings: [Finding]) -> Bool {
  finding.verdict == :fresh or any told in findings { told.verdict.rank >= finding.verdict.rank }
}

fn Worst.keep_all(edit self, visit: Visit, found: [Finding], keeps_fresh: Bool) {
  claim every finding in found { is_told(finding, @all()) }
  claim every earlier in (old self).all() { is_told(earlier, @all()) }

  for at, finding in found {
    invariant every done in found[..at] { is_told(done, @all()) }
    invariant every earlier in (old self).all() { is_told(earlier, @all()) }

    if finding.verdict != :fresh or keeps_fresh { @keep(visit, finding) }
  }
}

fn Worst.keep(edit self, visit: Visit, finding: Finding) {
  // A fault can only give way to another for the same declared field, that's at least as bad.
  claim any key, kept in @by_field {
    key.0 == visit.declared and kept.verdict.rank >= finding.verdict.rank
  }

  claim every key, earlier in old @by_field {
    @by_field.get(key) is some(kept)
      and (kept == earlier or kept.verdict.rank > earlier.verdict.rank)
  }

  key = (visit.declared, if finding.field.is_empty() { "" } else { visit.within + finding.field })
  if @by_field.get(key) is some(kept) and not finding.is_worse_than(kept) { return }
  @by_field[key] = visit.with_full_path(finding)
}
