import ./pages { Progress }
import ./runs { events_of }
import ./settings { Faults, Percent }

type Few = Int where 1 <= it <= 5
type Readers = Int where 0 <= it <= 3

// Higher rates only make a run long. There's a plain test of the highest.
type Rate = Int where 0 <= it <= 40

const usual = Settings {
  chapter: Chapter { pages: 6, assistants: 3 },
  readers: 2,
  nodes: 5,
  seed: 1,
}

fn run<E>(settings: Settings, on_event: fn(Step, Event) fails E) -> Summary {
  play(settings, Session(settings), (_, step, event) => on_event(step, event))
}

fn new_simulator(settings: Settings) -> Simulator { Simulator(settings, Session(settings)) }

fn Simulator.step(edit self, action: Action) -> Event? {
  @session.step(action, (_, _, _) => {})
}

// The audit fails the run if any view breaks a rule.
test "every desk sees the chapter finished, and no view breaks a rule" (
  pages: Few,
  assistants: Few,
  readers: Readers,
  nodes: Few,
  loss: Rate,
  repeats: Rate,
  crashes: Percent,
  has_deaths: Bool,
  seed: Int,
) {
  chapter = Chapter { pages, assistants }
  dead_nodes = if has_deaths { (nodes - 1) / 2 } else { 0 }
  faults = Faults { loss, repeats, crashes, dead_nodes }
  var has_seen_the_end = List.filled(assistants + readers, false)
  summary = run(Settings { chapter, readers, nodes, seed, faults }, (_, event) => {
    if event is :returned(glance) {
      has_seen_the_end[glance.desk] =
        glance.view.entries.sum(entry => entry.progress.toned) == pages
    }
  })

  expect summary.ending is :finished and has_seen_the_end.all(has_seen => has_seen)
  expect summary.updates == 5 * pages
  expect summary.most_collects <= assistants + 2
}

test "a run ends at the highest rate of each fault" {
  faults = each(Faults { loss: 99 }, Faults { repeats: 99 }, Faults { crashes: 100 })
  chapter = Chapter { pages: 1, assistants: 1 }
  expect run(Settings { chapter, readers: 0, nodes: 1, seed: 1, faults }, (_, _) => {}).ending
    is :finished
}

test "without a majority the work stops, and no view breaks a rule" {
  (nodes, dead_nodes) = each((1, 1), (4, 2), (5, 3), (5, 5))
  faults = Faults { loss: 5, crashes: 20, dead_nodes }
  expect run(Settings { ..usual, nodes, faults, seed: each(1..=5) }, (_, _) => {}).ending
    is :no_majority
}

test "the chapter isn't called finished while any desk has yet to see that it is" {
  var simulator = new_simulator(usual), has_seen_the_end = List.filled(5, false)
  while simulator.next_action() is some(action) {
    if simulator.step(action) is some(:returned(glance)) {
      has_seen_the_end[glance.desk] = glance.view.entries.sum(entry => entry.version) == 5 * 6
      expect simulator.is_finished() == has_seen_the_end.all(has_seen => has_seen)
    }
  }

  expect simulator.is_finished()
}

test "crashes hit nodes, readers, and assistants in the middle of an update" {
  var is_updating = List.filled(5, false), victims = Set<Text>()
  for (_, event) in events_of(Settings { ..usual, faults: Faults { crashes: 100 } }) {
    match event {
      :published(record) => is_updating[record.owner] = true
      :finished(record) => is_updating[record.owner] = false
      :crashed(:node(_)) => victims.add("node")
      :crashed(:desk(desk)) if desk >= 3 => victims.add("reader")
      :crashed(:desk(desk)) if is_updating[desk] => victims.add("writer")
      else => {}
    }
  }

  expect victims.size == 3
}

test "the usual studio has both kinds of view" {
  summary = run(Settings { ..usual, seed: each(1..=5) }, (_, _) => {})
  expect 0 < summary.borrowed_views < summary.views
}

test "a seed repeats its run, and another seed gives another" {
  expect events_of(usual) == events_of(usual)
  expect events_of(usual) != events_of(Settings { ..usual, seed: 2 })
}

// All that the simulator has the studio do, in order.
fn actions_of(settings: Settings) -> List<Action> {
  var simulator = new_simulator(settings), actions = List<Action>()
  while simulator.next_action() is some(action) {
    actions.push(action)
    if simulator.step(action) is some(event) { simulator.plan_faults(event) }
  }

  actions
}

// A rate of 0 has to be exact. Each test draws enough for any other to be within three points.
fn is_near(count: Size, total: Size, percent: Percent) -> Bool {
  if percent == 0 { count == 0 } else { (100 * count - percent * total).abs() <= 3 * total }
}

test "messages are lost and repeated at their rates, and the rest are delivered once" {
  (loss, repeats) = each((0, 0), (30, 0), (0, 30), (10, 40))
  settings = Settings { ..usual, faults: Faults { loss, repeats } }
  var lost = Set<MessageId>(), repeated = Set<MessageId>(), delivered = Set<MessageId>()
  for action in actions_of(settings) {
    if action is :lose(id) | :duplicate(id) | :deliver(id) {
      expect not lost.has(id) and not delivered.has(id)
    }

    match action {
      :lose(id) => lost.add(id)
      :duplicate(id) => repeated.add(id)
      :deliver(id) => delivered.add(id)
      else => {}
    }
  }

  messages = run(settings, (_, _) => {}).messages
  expect lost.size + delivered.size == messages and delivered.has_all(repeated)
  expect is_near(lost.size, messages, loss)
  expect is_near(repeated.size, delivered.size, repeats)
}

test "crashes come at their rate" {
  crashes = each(0, 30, 70, 100)
  (assistants, nodes) = each((1, 1), (10, 3))
  chapter = Chapter { pages: 300, assistants }
  settings = Settings { chapter, readers: 0, nodes, seed: 1, faults: Faults { crashes } }
  expect is_near(run(settings, (_, _) => {}).crashes, 5 * 300, crashes)
}

// A node's death is a crash too, unless it was down at the time.
test "at the highest rate, every update in any studio brings a crash" (
  pages: Few,
  assistants: Few,
  readers: Readers,
  nodes: Few,
  loss: Rate,
  has_deaths: Bool,
  seed: Int,
) {
  chapter = Chapter { pages, assistants }
  dead_nodes = if has_deaths { (nodes - 1) / 2 } else { 0 }
  faults = Faults { loss, crashes: 100, dead_nodes }
  events = events_of(Settings { chapter, readers, nodes, seed, faults })
  expect 5 * pages <= events.count(((_, event)) => event is :crashed(_)) <= 5 * pages + dead_nodes
}

test "the lowest-numbered nodes die and stay down, and every other machine comes back" {
  dead_nodes = each(0..=2)
  faults = Faults { crashes: each(0, 100), dead_nodes }
  var down = Set<Machine>()
  for (_, event) in events_of(Settings { ..usual, faults, seed: each(1..=3) }) {
    match event {
      :crashed(machine) => down.add(machine)
      :restarted(machine) => expect down.swap_remove(machine)
      else => {}
    }
  }

  expect down == Set.of(List.filled_by(dead_nodes, node => Machine.node(node)))
}

test "the summary counts what happened" {
  settings = Settings { ..usual, faults: Faults { loss: 5, repeats: 5, crashes: 50 } }
  (events, actions) = (events_of(settings).map(((_, event)) => event), actions_of(settings))
  glances = events.filter_map(event => if event is :returned(glance) { glance } else { none })
  expect run(settings, (_, _) => {}) == Summary {
    ending: :finished,
    steps: actions.size,
    messages: actions.count(action => action is :deliver(_) | :lose(_)),
    updates: events.count(event => event is :finished(_)),
    crashes: events.count(event => event is :crashed(_)),
    views: glances.size,
    borrowed_views: glances.count(glance => glance.source is :borrowed_from(_)),
    most_collects: glances.map(glance => glance.collects.size).max() else 0,
  }
}

test "a run stops just after the first view that breaks a rule" {
  // The first update strikes off a page that nobody has received, so the next view loses it.
  var simulator =
    new_simulator(Settings { ..usual, chapter: Chapter { pages: 1, assistants: 1 }, readers: 0 })
  careless = Progress { inked: 1, handed_on: 1, struck_off: 1 }
  while simulator.next_action() is some(action) {
    taken: Action = if action is :publish(desk, _) { :publish(desk, careless) } else { action }
    if simulator.step(taken) is some(:finished(_)) { break }
  }

  var views = 0
  expect simulator.run((_, _, event) => if event is :returned(_) { views += 1 }) fails :lost_page
  expect views == 1
}

test "a session that's taken over has each message that's in flight delivered, and no other" {
  var session = Session(usual)
  for action in [Action.ask(0), :deliver(0), :deliver(1), :deliver(5), :crash(:desk(0))] {
    _ = session.step(action, (_, _, _) => {})
  }

  var simulator = Simulator(usual, session), delivered = List<MessageId>()
  while simulator.next_action() is some(action) {
    if action is :deliver(id) and id <= 6 { delivered.push(id) }
    _ = simulator.step(action)
  }

  expect delivered.sorted() == [2, 3, 4, 6] and simulator.is_finished()
}
