// What the workshop supplies: its people, their tokens, and its limits.
import json { Json }
import settings
import server/config
import ./local_time { UtcOffset }
import ./units { Name, Timeout }

pub type Role = apprentice | supervisor

pub data Person { name: Name, role: Role }

// `places` is how many apprentices they may oversee at once.
pub data Supervisor is Json { name: Name, places: Size }

// The roster file, as the workshop writes it.
pub data RosterFile is Json {
  heartbeat_timeout_seconds: Timeout,
  supervisors: List<Supervisor>,
  apprentices: List<Name>,
  utc_offset_minutes: UtcOffset = 0,
}

pub type Roster {
  pub readonly timeout: Timeout,
  pub readonly utc_offset: UtcOffset,
  roles: Map<Name, Role>,
  places: Map<Name, Size>,
}

// Each person has one role, so nobody can supervise themselves.
pub fn Roster.new(file: RosterFile) -> Roster fails settings.Invalid {
  people = file.supervisors.map(each => Person { name: each.name, role: :supervisor })
    + file.apprentices.map(name => Person { name, role: :apprentice })
  var roles = Map<Name, Role>()
  for person in people {
    if roles.has(person.name) {
      fail settings.invalid("--roster", "lists {person.name} twice")
    }

    roles[person.name] = person.role
  }

  places = Map.of(file.supervisors, each => (each.name, each.places))
  Roster {
    timeout: file.heartbeat_timeout_seconds,
    utc_offset: file.utc_offset_minutes,
    roles,
    places,
  }
}

// A name that's only in one of the two is most likely a typing mistake, so it stops the server.
pub fn Roster.check_tokens(self, tokens: config.Tokens) fails settings.Invalid {
  owners = Set.of(tokens.names())
  for name, _ in @roles {
    if not owners.has(name) { fail settings.invalid("TOKENS", "has no token for {name}") }
  }

  for owner in owners {
    if @find(owner) is none {
      fail settings.invalid("TOKENS", "{owner} isn't on the roster")
    }
  }
}

pub fn Roster.find(self, text: Str) -> Person? {
  name = try Name.of(text)
  Person { name, role: try @roles.get(name) }
}

pub fn Roster.apprentices(self) -> List<Name> {
  @roles.filter_map((name, role) => if role is :apprentice { copy name } else { none })
}

// Returns none for anyone who isn't a supervisor.
pub fn Roster.places_of(self, name: Name) -> Size? { @places.get(name) }
