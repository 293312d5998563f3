// The order in which steps count against a run's limit. It can't be the order in which they're
// taken, or the schedule would decide whose step is refused.
//
// A child's steps count when its parent collects it, as if it ran only then. Children that were
// left behind count after the first process has ended, in the order in which they were left.
import ./pid { Pid }

// A child, by the scheduler's key for its parent and its own number. Unlike a Pid, this is as quick
// to look up at any depth.
internal data Place { parent_key: Int, child: Size }

internal fn Place.of(parent_key: Int, child: Pid) -> Place {
  Place { parent_key, child: child.number() }
}

// The steps of one process and the descendants that it has collected, and the children that any of
// them left behind.
internal type Trail {
  internal readonly steps: Size,
  internal readonly left_behind: Deque<Place>,
  visits: List<Visit>,
}
  claim every visit in @visits { visit.to <= @steps }

// The steps in `from..to` are those of this child's trail. A step in no visit is the process's own.
type Visit { child: Size, from: Size, to: Size, visits: List<Visit> }

spec fn taker_in(visits: [Visit], owner: Pid, index: Int) -> Pid {
  at = visits.find_where(each => each.from <= index < each.to) else return owner
  taker_in(visits[at].visits, owner.child(visits[at].child), index - visits[at].from)
}

internal fn Trail.new() -> Trail { Trail { steps: 0, left_behind: Deque(), visits: [] } }

internal fn Trail.add_step(edit self) {
  claim every owner: Pid { identical(taker_in(@visits, owner, old @steps), owner) }

  @steps += 1
}

internal fn Trail.add_child(edit self, child: Size, take trail: Trail) {
  claim every owner: Pid {
    every index in 0..@steps {
      identical(
        taker_in(@visits, owner, index),
        if index < old @steps {
          taker_in(old @visits, owner, index)
        } else {
          taker_in(trail.visits, owner.child(child), index - old @steps)
        },
      )
    }
  }

  Trail { steps, left_behind, visits } = take trail
  @visits.push(Visit { child, from: @steps, to: @steps + steps, visits })
  @steps += steps
  append(edit @left_behind, left_behind)
}

// Only the shorter of the two is moved. Otherwise a deep family's would be, in every generation.
fn append(edit places: Deque<Place>, take later: Deque<Place>) {
  if later.size <= places.size {
    for place in later { places.push_back(place) }
  } else {
    var earlier = replace(edit places, later)
    while earlier.pop_back() is some(place) { places.push_front(place) }
  }
}

internal fn Trail.leave_behind(edit self, place: Place) { @left_behind.push_back(place) }

// Forgets who took each step so far, to save room. It's for steps that are known to be allowed.
internal fn Trail.forget_takers(edit self) { @visits.clear() }

// The process that took the step with this index, if the trail is `owner`'s.
internal fn Trail.taker(self, owner: Pid, index: Int) -> Pid {
  require 0 <= index < @steps
  claim identical(result, taker_in(@visits, owner, index))

  var taker = owner, visits: [Visit] = @visits, at = index
  while visits.first_where(each => each.from <= at < each.to) is some(visit) {
    // Each pass goes down a generation, and is still asking about the same step.
    invariant identical(taker_in(visits, taker, at), taker_in(@visits, owner, index))

    taker = taker.child(visit.child)
    at -= visit.from
    visits = visit.visits
  }

  taker
}
