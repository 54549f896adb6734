// Holds back all that has to change together with something that stays. A value is tied to each of
// its keys, and a key to its rivals.
import ./plan { Hold }
import ./trace { Traced }
import ./tree { Id }

pub fn spread(traced: Traced, edit holds: Map<Id, Hold>) {
  claim every id, _ in old holds { holds.has(id) }
  claim every value, uses in traced.uses {
    every use in uses { holds.has(use.key) == holds.has(value) }
  }

  claim every pair in traced.rivals { holds.has(pair.0) == holds.has(pair.1) }

  // A hold only spreads along ties.
  claim every group: Set<Id> {
    if is_apart(traced, group) and is_free(group, old holds) { is_free(group, holds) }
  }

  find_ties(traced).spread(edit holds)
}

// No key or value in the group is tied to one outside it.
pub spec fn is_apart(traced: Traced, group: Set<Id>) -> Bool {
  every value, uses in traced.uses {
    every use in uses { group.has(use.key) == group.has(value) }
  } and every pair in traced.rivals { group.has(pair.0) == group.has(pair.1) }
}

pub spec fn is_free(group: Set<Id>, holds: Map<Id, Hold>) -> Bool {
  every id in group { not holds.has(id) }
}

type Ties { others: Map<Id, List<Id>> = Map() }

spec fn Ties.leads(self, from: Id, to: Id) -> Bool {
  @others.get(from) is some(others) and others.has(to)
}

spec fn Ties.joins(self, one: Id, other: Id) -> Bool { @leads(one, other) and @leads(other, one) }

spec fn Ties.keep_to(self, group: Set<Id>) -> Bool {
  every from: Id, to: Id {
    if @leads(from, to) { group.has(from) == group.has(to) }
  }
}

// A chain of ties runs from one to the other, since no group can part them.
spec fn Ties.connects(self, one: Id, other: Id) -> Bool {
  every group: Set<Id> {
    if @keep_to(group) { group.has(one) == group.has(other) }
  }
}

fn find_ties(traced: Traced) -> Ties {
  claim every group: Set<Id> {
    if is_apart(traced, group) { result.keep_to(group) }
  }

  claim every value, uses in traced.uses {
    every use in uses { result.joins(value, use.key) }
  }

  claim every pair in traced.rivals { result.joins(pair.0, pair.1) }

  var ties = Ties {}
  for value, uses in traced.uses {
    for use in uses { ties.add(value, use.key) }
  }

  for (one, other) in traced.rivals { ties.add(one, other) }
  ties
}

fn Ties.add(edit self, one: Id, other: Id) {
  claim every from: Id, to: Id {
    @leads(from, to)
      == ((old self).leads(from, to) or (from, to) == (one, other) or (from, to) == (other, one))
  }

  @others.get_or_insert(one, []).push(other)
  @others.get_or_insert(other, []).push(one)
}

// Holds back everything that's tied to something that is held, however indirectly.
fn Ties.spread(self, edit holds: Map<Id, Hold>) {
  claim every id, _ in old holds { holds.has(id) }
  claim every from: Id, to: Id {
    if @leads(from, to) and holds.has(from) { holds.has(to) }
  }

  claim every group: Set<Id> {
    if @keep_to(group) and is_free(group, old holds) { is_free(group, holds) }
  }

  causes = holds.keys()
  for at, cause in causes {
    invariant every from: Id, to: Id {
      if @leads(from, to) and holds.has(from) { holds.has(to) or causes[at..].has(from) }
    }

    @spread_from(cause, edit holds)
  }
}

fn Ties.spread_from(self, cause: Id, edit holds: Map<Id, Hold>) {
  claim every id, _ in old holds { holds.has(id) }
  claim every from: Id, to: Id {
    if @leads(from, to) and (from == cause or (holds.has(from) and not (old holds).has(from))) {
      holds.has(to)
    }
  }

  claim every id, _ in holds { (old holds).has(id) or @connects(cause, id) }

  var pending: List<Id> = [cause]
  while pending.pop() is some(id) {
    invariant every next in pending { @connects(cause, next) }
    invariant every from: Id, to: Id {
      if @leads(from, to) and (from == cause or (holds.has(from) and not (old holds).has(from))) {
        holds.has(to) or pending.has(from)
      }
    }

    others = @others.get(id) else continue
    for at, other in others {
      invariant every next in pending { @connects(cause, next) }
      invariant every done in others[..at] { holds.has(done) }
      invariant every from: Id, to: Id {
        if @leads(from, to) and (from == cause or (holds.has(from) and not (old holds).has(from))) {
          holds.has(to) or pending.has(from) or from == id
        }
      }

      if holds.has(other) { continue }
      holds[other] = :tied_to(cause)
      pending.push(other)
    }
  }
}
