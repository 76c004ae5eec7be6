import random
import ./audit { Audit }
import ./desk { Task }
import ./pages { Chapter }
import ./samples { records_at }
import ./scan { Scan }

// The schedules that are written by hand have three nodes, one assistant and two readers.
const assistant = 0
const reader = 1
const other_reader = 2

// Runs the desk's current round with just these nodes. Its requests to the others stay in flight.
fn Studio.run_round(edit self, desk: Size, nodes: [Size]) -> Event? {
  round = @desks[desk].round
  var last_event: Event? = none
  loop {
    ids = @in_flight.filter_map((id, message) => {
      is_wanted = message.desk == desk and message.round == round and nodes.has(message.node)
      if is_wanted { id } else { none }
    })

    id = ids.first() else return last_event
    last_event = @step(:deliver(id)) else last_event
  }
}

fn Studio.finish_glance(edit self, desk: Size, nodes: [Size]) -> Glance {
  for _ in 0..9 {
    if @run_round(desk, nodes) is some(:returned(glance)) { return glance }
  }

  panic("no view was returned")
}

fn Studio.glance(edit self, desk: Size, nodes: [Size]) -> Glance {
  expect @step(:ask(desk)) == :asked(desk)
  @finish_glance(desk, nodes)
}

// The assistant gets a view from nodes 0 and 1, and publishes an update that no node has yet.
fn Studio.start_update(edit self) {
  own = @glance(assistant, [0, 1]).view.entries[assistant]
  expect @step(:publish(assistant, own.progress.after(:ink))) is some(:published(_))
}

fn Studio.update(edit self) {
  @start_update()
  expect @run_round(assistant, [0, 1]) is some(:finished(_))
}

fn version_in(glance: Glance) -> Size { glance.view.entries[assistant].version }

test "any majority shows a finished update" {
  var studio = Studio(3, 1, 2)
  studio.update()
  glance = studio.glance(reader, each([0, 1], [0, 2], [1, 2]))
  expect version_in(glance) == 1 and glance.view.entries[assistant].progress.inked == 1
}

test "once a reader has seen a crashed assistant's half-made update, every later reader does" {
  var studio = Studio(3, 1, 2)
  studio.start_update()
  expect studio.run_round(assistant, [0]) is none
  expect studio.step(:crash(:desk(assistant))) is some(:crashed(_))

  expect version_in(studio.glance(other_reader, [1, 2])) == 0
  expect version_in(studio.glance(reader, [0, 1])) == 1
  expect version_in(studio.glance(other_reader, [1, 2])) == 1
}

test "a reader borrows from an assistant who updates twice during its request" {
  var studio = Studio(3, 1, 2)
  _ = studio.step(:ask(reader))
  expect studio.run_round(reader, [1, 2]) is none
  studio.update()
  studio.update()

  glance = studio.finish_glance(reader, [1, 2])
  expect glance.source == :borrowed_from(assistant) and version_in(glance) == 1
  expect glance.requested_at < glance.view.started_at < glance.view.finished_at < glance.returned_at
}

test "a view that was taken before the request isn't borrowed" {
  var studio = Studio(3, 1, 2)
  studio.start_update()
  _ = studio.step(:ask(reader))
  expect studio.run_round(reader, [1, 2]) is none
  expect studio.run_round(assistant, [0, 1]) is some(:finished(_))

  glance = studio.finish_glance(reader, [1, 2])
  expect glance.source == :matching_collects and glance.collects == [[0], [1], [1]]
}

test "a reader waits while a majority is down, and goes on when a node is back with its records" {
  var studio = Studio(3, 1, 2)
  studio.update()
  for node in 0..2 { _ = studio.step(:crash(:node(node))) }
  _ = studio.step(:ask(reader))
  expect studio.run_round(reader, [0, 1, 2]) is none
  expect studio.desks[reader].task is :collecting(_)

  expect studio.step(:restart(:node(1))) == :restarted(:node(1))
  _ = studio.step(:resend(reader))
  expect version_in(studio.finish_glance(reader, [1, 2])) == 1
}

test "a reader gets a view in five rounds, with a node dead and an assistant who never rests" {
  var studio = Studio(3, 1, 2)
  _ = studio.step(:crash(:node(2)))
  _ = studio.step(:ask(reader))
  for _ in 0..5 {
    for _ in 0..each(0..=2) { studio.update() }
    if studio.run_round(reader, [0, 1, 2]) is some(:returned(_)) { break }
  }

  expect studio.desks[reader].task is :viewed(_)
}

test "a lost message is gone, and a repeated one is on its way twice" {
  var studio = Studio(2, 1, 2)
  _ = studio.step(:ask(reader))
  second = studio.in_flight[1]
  _ = studio.step(:lose(0))
  _ = studio.step(:duplicate(1))
  expect studio.in_flight == Map.of_pairs([(1, copy second), (2, copy second)])
}

test "an assistant who restarts sends the interrupted update again" {
  var studio = Studio(3, 1, 2)
  studio.start_update()
  _ = studio.step(:crash(:desk(assistant)))
  _ = studio.step(:restart(:desk(assistant)))
  expect studio.run_round(assistant, [0, 1]) is some(:finished(_))
}

test "a request that's given up gets no view, and its replies don't count for the next" {
  var studio = Studio(3, 1, 2)
  _ = studio.step(:ask(reader))
  for _ in 0..each(0..3) { expect studio.run_round(reader, [0, 1]) is none }
  expect studio.step(:give_up(reader)) == :gave_up(reader, :view(1))
  expect studio.step(:give_up(reader)) is none

  first_new = studio.sent
  if each(false, true) { _ = studio.step(:ask(reader)) }
  for request in studio.in_flight.keys().filter(id => id < first_new) {
    reply = studio.sent
    expect studio.step(:deliver(request)) is none and studio.step(:deliver(reply)) is none
    expect studio.desks[reader].answered == [false, false, false]
  }
}

// The assistant's update reaches only node 0, and is given up.
fn Studio.give_up_update(edit self) {
  @start_update()
  expect @run_round(assistant, [0]) is none
  expect @step(:give_up(assistant)) == :gave_up(assistant, :update(1))
}

test "a given-up update that the assistant's view lacks can only be repeated" {
  var studio = Studio(3, 1, 2)
  studio.give_up_update()
  if each(false, true) {
    _ = studio.step(:crash(:desk(assistant)))
    _ = studio.step(:restart(:desk(assistant)))
  }

  expect version_in(studio.glance(assistant, [1, 2])) == 0
  expect studio.step(:publish(assistant, Progress { received: 1 })) is none

  record = copy studio.nodes[0].records[assistant]
  expect studio.step(:publish(assistant, Progress { inked: 1 })) == :repeated(record)
  expect studio.run_round(assistant, [1, 2]) == :finished(record)
}

test "a view that was asked for before a given-up update was made isn't lent to a later request" {
  var studio = Studio(3, 1, 2)
  studio.give_up_update()
  _ = studio.step(:ask(assistant))
  _ = studio.step(:ask(reader))
  expect studio.run_round(reader, [1, 2]) is none
  expect version_in(studio.finish_glance(assistant, [0, 1])) == 1
  expect studio.step(:publish(assistant, Progress { inked: 2 })) is some(:published(_))
  expect studio.run_round(assistant, [0, 1]) is some(:finished(_))

  glance = studio.finish_glance(reader, [1, 2])
  expect glance.source == :matching_collects and glance.collects == [[0], [2], [2]]
}

// What an unkind network might do next for this desk, if it can only reach these nodes.
fn Studio.unkind_action(
  self,
  edit rng: random.Rng,
  desk: Size,
  reachable: [Size],
  gives_up: Bool,
) -> Action {
  match rng.below(100) {
    0 => return :crash(:desk(desk))
    1 => return :crash(:node(rng.below(@nodes.size)))
    2..=6 => return :restart(:node(rng.below(@nodes.size)))
    7..=20 if gives_up and @desks[desk].task is :writing(_) => return :give_up(desk)
    else => {}
  }

  own = @desks[desk]
  match own.task {
    :down(_) => :restart(:desk(desk))
    :viewed(view) if desk < own.assistants =>
      :publish(desk, view.entries[desk].progress.after(:ink))
    :idle | :viewed(_) => :ask(desk)
    :collecting(_) | :writing_back(_) | :writing(_) => {
      ids = @in_flight.filter_map((id, message) => {
        if message.desk == desk and reachable.has(message.node) { id } else { none }
      })

      id = rng.choice(ids) else return :resend(desk)
      if rng.below(10) == 0 { :duplicate(id) } else { :deliver(id) }
    }
  }
}

// What happens at one step, and whose turn it is.
data Move { desk: Size, action: Action }

// A new studio, and what to do with it.
data Schedule { studio: Studio, assistants: Size, moves: List<Move> }

// One desk at a time runs for a while and is then frozen, which leaves updates half made for far
// longer than the simulator's delays do. Each turn has fewer steps than the limit for its desk.
fn unkind_schedule(
  edit rng: random.Rng,
  gives_up: Bool,
  turns: Size,
  assistant_limit: Size,
  reader_limit: Size,
) -> Schedule {
  (nodes, assistants) = (rng.between(2, 4), rng.between(1, 3))
  start = Studio(nodes, assistants, 2)
  var studio = copy start, moves = List<Move>()
  for _ in 0..turns {
    desk = rng.below(studio.desks.size)
    reachable = rng.sample(List.filled_by(nodes, node => Size(node)), rng.between(1, nodes))
    for _ in 0..rng.below(if desk < assistants { assistant_limit } else { reader_limit }) {
      action = studio.unkind_action(edit rng, desk, reachable, gives_up)
      _ = studio.step(action)
      moves.push(Move { desk, action })
    }
  }

  Schedule { studio: start, assistants, moves }
}

test "no view breaks a rule on an unkind schedule" (seed: u32, gives_up: Bool) {
  var rng = random.new(seed)
  schedule = unkind_schedule(edit rng, gives_up, turns: 400, assistant_limit: 20, reader_limit: 20)
  var studio = copy schedule.studio, views = 0
  var audit = Audit(Chapter { pages: 1000, assistants: schedule.assistants }, studio.desks.size)
  for move in schedule.moves {
    actor = studio.actor(move.action)
    event = studio.step(move.action)
    audit.observe(studio.now, studio.nodes, actor, event)
    if event is some(:returned(_)) { views += 1 }
  }

  expect views > 0
}

fn without_steps(view: View) -> Frozen<View> {
  Frozen.of(View { ..view, started_at: 0, instant: 0, finished_at: 0 })
}

// All that a desk has decided, without the steps that explain it.
fn task_without_steps(task: Task) -> Task {
  match task {
    :idle => :idle
    :collecting(scan) => :collecting(scan_without_steps(scan))
    :writing_back(scan) => :writing_back(scan_without_steps(scan))
    :viewed(view) => :viewed(without_steps(view))
    :writing(record) => :writing(record_without_steps(record))
    :down(record) => :down(record.map(unfinished => record_without_steps(unfinished)))
  }
}

fn record_without_steps(record: Record) -> Record {
  Record { ..record, view: record.view.map(view => without_steps(view)) }
}

fn scan_without_steps(scan: Scan) -> Scan {
  newest = scan.newest.map(record => record_without_steps(record))
  Scan { ..scan, requested_at: 0, collect_started_at: 0, newest }
}

test "desks act just the same when the clock says anything at all" (seed: u32, gives_up: Bool) {
  var rng = random.new(seed)
  schedule = unkind_schedule(edit rng, gives_up, turns: 200, assistant_limit: 40, reader_limit: 10)
  var studio = copy schedule.studio, twin = copy schedule.studio
  for move in schedule.moves {
    twin.now = rng.below(studio.now + 1)
    _ = studio.step(move.action)
    _ = twin.step(move.action)
    expect task_without_steps(twin.desks[move.desk].task)
      == task_without_steps(studio.desks[move.desk].task)
    expect twin.sent == studio.sent
  }
}

test "the majority's update is the newest that more than half of the nodes hold or have passed" {
  cases: List<(List<Size>, Size)> = [
    ([1], 1),
    ([0, 1], 0),
    ([2, 0, 1], 1),
    ([3, 1, 3, 2], 2),
    ([0, 4, 0, 4, 9], 4),
  ]
  (held, expected) = each(cases)
  expect majority_version(held.map(version => Node { records: records_at([7, version]) }), 1)
    == expected
}
