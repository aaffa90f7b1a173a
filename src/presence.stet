// Who is connected. A visit lasts from when a person signs in until they have no connection left.
import ./units { Name }

// How many connections one person may have. It leaves room for those that have dropped unnoticed,
// which count until they've been idle for too long.
const max_connections = 64

pub type VisitId = distinct Int

pub shared port Presence = Visits { arrive, leave, connected }

pub data Visit { id: VisitId, connections: Int }

// Those who are connected at one moment.
pub type Connected = Map<Name, Visit>

pub type Visits { current: Frozen<Connected> = Frozen.of(Map()), begun: Int = 0 }
  // A visit is over once it has no connection.
  claim every _, visit in @current { visit.connections > 0 }

  // Nobody holds more than their share of the server's connections.
  claim every _, visit in @current { visit.connections <= max_connections }

  // Ids are given out in order, so one that's over `begun` has never been used.
  claim every _, visit in @current { Int(visit.id) <= @begun }
  claim every method { @begun >= old @begun }

spec fn Visits.connections_of(self, name: Name) -> Int { @current.get(name)?.connections else 0 }

spec fn Visits.visit_of(self, name: Name) -> VisitId? { @current.get(name)?.id }

spec fn Visits.differs_only_for(self, was: Visits, name: Name) -> Bool {
  every other: Name {
    other == name or @current.get(other) == was.current.get(other)
  }
}

pub fn Visits.new() -> Visits { Visits {} }

// This copies nothing. It goes out of date at the next wait.
fn Visits.connected(self) -> Frozen<Connected> { @current }

// One signed-in connection. However that ends, even in a panic, this is dropped.
pub unique type Attendance { name: Name, pub readonly visit: VisitId } cleanup Presence.leave(name)

// Returns none if the person has as many connections as they may.
fn Visits.arrive(edit self, name: Name) -> Attendance? {
  spec had = (old self).connections_of(name)
  claim (result is none) == (had == max_connections)
  claim @connections_of(name) == if result is none { had } else { had + 1 }
  claim if result is some(attendance) {
    attendance.name == name and @visit_of(name) == attendance.visit
  }

  claim @differs_only_for(old self, name)

  // Someone who's still connected carries on their visit, and anyone else begins a new one.
  claim if had > 0 {
    @visit_of(name) == (old self).visit_of(name)
  } else {
    @visit_of(name) is some(id) and Int(id) > old @begun
  }

  if not @current.has(name) { @begun += 1 }
  visit = @current.get(name) else Visit { id: VisitId(@begun), connections: 0 }
  if visit.connections == max_connections { return none }
  @current.edit_value(all => all[name] = Visit { ..visit, connections: visit.connections + 1 })
  Attendance { name, visit: visit.id }
}

fn Visits.leave(edit self, name: Name) {
  claim @connections_of(name) == max((old self).connections_of(name) - 1, 0)
  claim if @connections_of(name) > 0 { @visit_of(name) == (old self).visit_of(name) }
  claim @differs_only_for(old self, name)

  @current.edit_value(all => {
    edit visit = all.get(name) else return
    visit.connections -= 1
    if visit.connections == 0 { all.swap_remove(name) }
  })
}
