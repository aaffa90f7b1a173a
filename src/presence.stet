// Who is connected. A visit lasts from when a person signs in until they have no connection left.
import ./units { Name }

pub type VisitId = distinct Int

pub shared port Presence = Visits { arrive, leave }

data Visit { id: VisitId, connections: Int }
pub type Visits { current: Map<Name, Visit> = Map(), begun: Int = 0 }

pub fn Visits.new() -> Visits { Visits {} }

// One signed-in connection. However that ends, even in a panic, this is dropped.
pub unique type Attendance { name: Name, pub readonly visit: VisitId } cleanup Presence.leave(name)

fn Visits.arrive(edit self, name: Name) -> Attendance {
  if not @current.has(name) { @begun += 1 }
  edit visit = @current.get_or_insert(name, Visit { id: VisitId(@begun), connections: 0 })
  visit.connections += 1
  Attendance { name, visit: visit.id }
}

fn Visits.leave(edit self, name: Name) {
  edit visit = @current.get(name) else return
  visit.connections -= 1
  if visit.connections == 0 { @current.swap_remove(name) }
}
