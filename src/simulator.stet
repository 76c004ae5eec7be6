// Runs a studio through one chapter, on a schedule that's drawn from a seed. Assistants do their
// chores and readers keep looking, each until they see the chapter finished.
import random
import ./pages { Chapter, Chore }
import ./records { Step, View }
import ./session { Session, Summary }
import ./settings { Settings }
import ./studio { Action, Event, Machine, MessageId }

// These times, in simulated ticks, only decide the order of the steps. Readers are further from the
// nodes than assistants are, so that they often have to borrow.
const assistant_delay = 10
const reader_delay = 50
const straggler_percent = 10
const straggler_factor = 8
const busy_pause = 10
const idle_pause = 300
const resend_after = 200
const crash_delay = 6
const longest_outage = 400

type Task =
  | carry(MessageId)
  | deliver(MessageId)
  | crash(Machine)
  | kill(node: Size)
  | restart(Machine)
  | wake(desk: Size, round: Size)  // This lapses if the desk goes on to another round.

type Timer { due: Int, task: Task }

type Simulator {
  settings: Settings,
  session: Session,
  rng: random.Rng,
  tick: Int = 0,
  timers: Heap<Timer> = Heap(),
  // The messages, and each desk's round, that already have their timers.
  timed_messages: Size = 0,
  timed_rounds: List<Size?>,
  updates_started: Size = 0,
  fatal_updates: List<Int>,  // For each node that's to die, the update after which it does.
  dead_nodes: Set<Size> = Set(),
}
  claim @session.chapter == @settings.chapter

// Takes over a session at any point, and plays it to the end. Passes each event to `on_event`, and
// fails with a Violation just after a view that breaks a rule.
pub fn play<E>(
  settings: Settings,
  take session: Session,
  on_event: fn(Chapter, Step, Event) fails E,
) -> Summary {
  var simulator = Simulator(settings, session)
  simulator.run(on_event)
}

fn Simulator.run<E>(edit self, on_event: fn(Chapter, Step, Event) fails E) -> Summary {
  while @next_action() is some(action) {
    if @session.step(action, on_event) is some(event) { @plan_faults(event) }
  }

  is_finished = @is_finished()
  if not is_finished and @has_majority() { panic("the work stopped with a majority alive") }
  @session.summary(if is_finished { :finished } else { :no_majority })
}

fn Simulator.new(settings: Settings, take session: Session) -> Simulator {
  require session.chapter == settings.chapter

  timed_rounds = List.filled<Size?>(session.studio.desks.size, none)
  var rng = random.new(settings.seed)
  updates = settings.chapter.pages * Chore.all.size
  fatal_updates = List.filled_by(settings.faults.dead_nodes, _ => 1 + rng.below(updates))
  var simulator = Simulator { settings, session, rng, timed_rounds, fatal_updates }
  for desk in 0..simulator.session.studio.desks.size { simulator.time_new_round(desk) }
  for machine in simulator.session.studio.machines() {
    if not simulator.session.studio.is_up(machine) { simulator.plan_restart(machine) }
  }

  simulator
}

fn Simulator.has_majority(self) -> Bool { 2 * @dead_nodes.size < @settings.nodes }

fn Simulator.is_finished(self) -> Bool {
  @session.studio.desks.all(desk => {
    desk.task is :viewed(view) and @settings.chapter.is_finished(view.desks())
  })
}

// Returns none when nothing is left to happen.
fn Simulator.next_action(edit self) -> Action? {
  claim @settings == old @settings
  claim if result is some(action) { @session.allows(action) }

  @time_new_messages()
  if @session.actor is some(:desk(desk)) { @time_new_round(desk) }
  loop {
    timer = try @timers.pop(is_sooner)
    @tick = timer.due
    if @action_for(timer.task) is some(action) { return action }
  }
}

fn is_sooner(a: Timer, b: Timer) -> Bool { a.due < b.due }

fn Simulator.schedule(edit self, delay: Int, task: Task) {
  @timers.push(Timer { due: @tick + delay, task }, is_sooner)
}

fn Simulator.happens(edit self, percent: Int) -> Bool { @rng.below(100) < percent }
fn Simulator.up_to(edit self, ticks: Int) -> Int { 1 + @rng.below(ticks) }
fn Simulator.is_assistant(self, desk: Size) -> Bool { desk < @settings.chapter.assistants }

fn Simulator.time_new_messages(edit self) {
  for id in @timed_messages..@session.studio.sent {
    message = @session.studio.in_flight.get(id) else continue  // A script has delivered it.
    var longest = if @is_assistant(message.desk) { assistant_delay } else { reader_delay }
    if @happens(straggler_percent) { longest *= straggler_factor }
    @schedule(@up_to(longest), :carry(id))
  }

  @timed_messages = @session.studio.sent
}

fn Simulator.time_new_round(edit self, desk: Size) {
  round = @session.studio.desks[desk].round
  if @timed_rounds[desk] == round { return }
  @timed_rounds[desk] = round
  @schedule(@pause(desk), :wake(desk, round))
}

fn Simulator.pause(edit self, desk: Size) -> Int {
  match @session.studio.desks[desk].task {
    :collecting(_) | :writing_back(_) | :writing(_) => resend_after
    :viewed(view) if @chores(desk, view).is_empty() => @up_to(idle_pause)
    :viewed(_) | :idle | :down(_) => @up_to(busy_pause)
  }
}

fn Simulator.action_for(edit self, task: Task) -> Action? {
  match task {
    :carry(id) => @carry(id)
    :deliver(id) => :deliver(id)
    // A victim who's down already can't crash, so any machine that's up takes its place.
    :crash(victim) if @session.studio.is_up(victim) => :crash(victim)
    :crash(_) => :crash(try @rng.choice(@session.studio.machines_up()))
    :kill(node) => {
      @dead_nodes.add(node)
      :crash(:node(node))
    }
    :restart(:node(node)) if @dead_nodes.has(node) => none
    :restart(machine) => :restart(machine)
    :wake(desk, round) => if @session.studio.desks[desk].round == round {
      @wake(desk, round)
    } else {
      none
    }
  }
}

fn Simulator.carry(edit self, id: MessageId) -> Action {
  if @happens(@settings.faults.loss) { return :lose(id) }
  if not @happens(@settings.faults.repeats) { return :deliver(id) }
  @schedule(0, :deliver(id))
  :duplicate(id)
}

fn Simulator.wake(edit self, desk: Size, round: Size) -> Action? {
  match @session.studio.desks[desk].task {
    :down(_) => none
    :idle => :ask(desk)
    :viewed(view) => {
      if @settings.chapter.is_finished(view.desks()) { return none }
      chore = @rng.choice(@chores(desk, view)) else return :ask(desk)
      :publish(desk, view.entries[desk].progress.after(chore))
    }
    :collecting(_) | :writing_back(_) | :writing(_) => {
      // A real desk would keep trying, but without a majority the run would never end.
      if not @has_majority() { return none }
      @schedule(resend_after, :wake(desk, round))
      :resend(desk)
    }
  }
}

// Crashes come while an update is on its way to the nodes, which is when they can do most harm.
fn Simulator.plan_faults(edit self, event: Event) {
  match event {
    :published(record) | :repeated(record) => {
      @updates_started += 1
      for node in 0..@fatal_updates.size {
        if @fatal_updates[node] == @updates_started { @schedule(@up_to(crash_delay), :kill(node)) }
      }

      if @happens(@settings.faults.crashes) {
        @schedule(@up_to(crash_delay), :crash(@pick_victim(record.owner)))
      }
    }
    :crashed(machine) => @plan_restart(machine)
    :asked(_) | :returned(_) | :finished(_) | :gave_up(_, _) | :restarted(_) => {}
  }
}

fn Simulator.plan_restart(edit self, machine: Machine) {
  @schedule(@up_to(longest_outage), :restart(machine))
}

fn Simulator.pick_victim(edit self, writer: Size) -> Machine {
  match @rng.below(3) {
    0 => :desk(writer)
    1 => :desk(@rng.below(@session.studio.desks.size))
    else => :node(@rng.below(@settings.nodes))
  }
}

fn Simulator.chores(self, desk: Size, view: View) -> List<Chore> {
  if not @is_assistant(desk) { return [] }
  allowed = @settings.chapter.chores(view.desks(), desk)

  // Only a script can give up an update, so there's seldom a conflict to look for.
  own = @session.studio.desks[desk]
  if own.missing_update() is none { return allowed }
  allowed.filter(chore => own.conflict_with(view.entries[desk].progress.after(chore)) is none)
}
