// Compares the whole server with the model. This is a scene, which runs the real main on a
// simulated network, disk and clock. The other scenes are in scenes/, with a file for each subject.
import server/scenarios { close, move_clock, power_loss }
import ./model {
  DateChange, Places, Step, Subject, Who, check_steps, first_places, some_work, timeout,
}
import ./scenes/helpers { Workshop, send, sign_in, start_with, with_server }

with scenarios

// Each person has at most one open connection, which is named for how many they've opened. Tim is
// only there to move the clock, since everyone else may have hung up.
type Clients { opened: Map<Who, Int> = Map(), starts: Int = 0 }

fn Clients.connection_of(self, who: Who) -> Text { "{who.name}/{@opened.get(who) else 0}" }

fn Clients.connect(edit self, who: Who) {
  @opened.increment(who)
  sign_in([@connection_of(who)])
}

Clients is Subject {
  fn ask(edit self, who: Who, request: Str) -> Text { send(@connection_of(who), request) }

  fn hang_up(edit self, who: Who) { close(@connection_of(who)) }

  fn sign_in(edit self, who: Who) { @connect(who) }

  fn hand_over(edit self, who: Who) {
    first = @connection_of(who)
    @connect(who)
    close(first)
  }

  fn restart(edit self, places: Places) {
    power_loss()
    @start_server(places)
  }

  fn move_date(edit self, change: DateChange) { move_clock(Duration.from_seconds(change)) }

  fn tick(edit self) { expect send("tim/{@starts}", "ADVANCE 1").starts_with("OK ") }
}

fn Clients.start_server(edit self, places: Places) {
  start_with(Workshop {
    timeout,
    supervisors: [("sam", places.sam), ("sue", places.sue)],
    apprentices: ["ann", "bob", "cat", "dan", "tim"],
  })

  @starts += 1
  sign_in(["tim/{@starts}"])
  for who in Who.all { @connect(who) }
}

type FewSteps = List<Step> where it.size <= 6

test "the server agrees with the model, through reconnections and power losses" (
  names_sue: Bool,
  before: FewSteps,
  places: Places,
  after: FewSteps,
) {
  set_time_limit(120s)
  with_server(() => {
    var clients = Clients {}
    clients.start_server(first_places)
    work = some_work(names_sue)
    check_steps(edit clients, :test, work + before + [Step.restart(places)] + work + after)
  })
}
