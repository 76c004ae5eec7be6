// Runs a studio on a schedule that the user wrote. Nothing happens unless a line says so, and each
// line is checked in full before any of it happens.
import ./audit { Audit, Violation }
import ./names
import ./pages { Chapter, Chore, Progress }
import ./records { Step }
import ./script { Refusal, Script, Sentence }
import ./session { Session, Summary }
import ./settings { Settings }
import ./simulator
import ./studio { Action, Event, Machine, MessageId, Studio }

data Route { desk: Size, node: Size }

// Every message stays in flight in the studio until it's delivered. These say which is which.
type Director {
  session: Session,
  line: Size = 0,
  requests: Map<Route, MessageId> = Map(),     // The latest that was sent.
  held: Map<Route, Deque<MessageId>> = Map(),  // The replies that are held back, oldest first.
}

// Passes each event to `on_event`, and the studio to `show` when a line says so. It fails with a
// Refusal at a line that can't happen, and with a Violation just after a view that breaks a rule.
pub fn run<E>(
  settings: Settings,
  script: Script,
  on_event: fn(Chapter, Step, Event) fails E,
  show: fn(Studio),
) -> Summary {
  // The audit is shown each step's actor and event, before the next is taken or the run succeeds.
  claim before Studio.step { Audit.observe.calls.size == Studio.step.calls.size }
  claim before Audit.observe(_, _, _, _, event) { last Studio.step returned event }
  claim before Studio.step(studio, action) { last Studio.actor(studio, action) returned _ }
  claim before Audit.observe(_, _, _, actor, _) { last Studio.actor returned actor }
  claim if succeeds { has_passed_every_step() }
  claim if Audit.observe failed _ { fails Violation }

  var director = Director { session: Session(settings) }
  for line in script.lines {
    director.line = line.number
    director.follow(line.sentence, on_event, show)
  }

  if not script.plays { return director.session.summary(:script_over) }
  simulator.play(settings, take director.session, on_event)
}

spec fn has_passed_every_step() -> Bool {
  Audit.observe.calls.size == Studio.step.calls.size and Audit.observe never failed
}

fn Director.follow<E>(
  edit self,
  sentence: Sentence,
  on_event: fn(Chapter, Step, Event) fails E,
  show: fn(Studio),
) {
  // None of a line that's refused happens.
  claim Director.refusal never called or Studio.step never called
  claim if succeeds { has_passed_every_step() }
  claim if Audit.observe failed _ { fails Violation }

  match sentence {
    :ask(desk) => {
      @check_free(desk)
      @step(:ask(desk), on_event)
    }
    :start(desk, chore) => @step(:publish(desk, @progress_after(desk, chore)), on_event)
    :give_up(desk) => {
      @check_waiting(desk)
      @step(:give_up(desk), on_event)
    }
    :crash(machine) => {
      @check_up(machine)
      @step(:crash(machine), on_event)
    }
    :restart(machine) => {
      @check_down(machine)
      @step(:restart(machine), on_event)
    }
    :reach(desk, nodes) => for request in @requests_to(desk, nodes) { @reach(request, on_event) }
    :send(desk, nodes) => for at, request in @requests_to(desk, nodes) {
      reply = @send(request, on_event)
      @held.get_or_insert(Route { desk, node: nodes[at] }, Deque()).push_back(reply)
    }
    :hear(desk, nodes) => {
      @check_held(desk, nodes)
      for node in nodes {
        reply = @held[Route { desk, node }].pop_front() else panic("the replies were counted")
        @step(:deliver(reply), on_event)
      }
    }
    :finish(desk, nodes) => {
      @check_waiting(desk)
      @finish(desk, nodes else List.filled_by(@session.studio.nodes.size, node => node), on_event)
    }
    :show => show(@session.studio)
  }
}

fn Director.finish<E>(
  edit self,
  desk: Size,
  nodes: [Size],
  on_event: fn(Chapter, Step, Event) fails E,
) {
  claim if succeeds { has_passed_every_step() }
  claim if Audit.observe failed _ { fails Violation }

  // A node that's passed over stays out of reach until the desk has a new request.
  var at = 0
  while at < nodes.size and @is_waiting(desk) {
    (node, round) = (nodes[at], @session.studio.desks[desk].round)
    if @session.studio.is_up(:node(node)) and @open_request(desk, node) is some(request) {
      @reach(request, on_event)
    }

    at = if @session.studio.desks[desk].round == round { at + 1 } else { 0 }
  }
}

fn Director.reach<E>(edit self, request: MessageId, on_event: fn(Chapter, Step, Event) fails E) {
  reply = @send(request, on_event)
  @step(:deliver(reply), on_event)
}

// Takes a request to its node, which has to be up, and returns the reply.
fn Director.send<E>(
  edit self,
  request: MessageId,
  on_event: fn(Chapter, Step, Event) fails E,
) -> MessageId {
  reply = @session.studio.sent
  @step(:deliver(request), on_event)
  reply
}

fn Director.step<E>(edit self, action: Action, on_event: fn(Chapter, Step, Event) fails E) {
  proved require @session.allows(action)

  first_new = @session.studio.sent
  _ = @session.step(action, on_event)
  for id in first_new..@session.studio.sent {
    message = @session.studio.in_flight[id]
    if message.body is :request(_) {
      @requests[Route { desk: message.desk, node: message.node }] = id
    }
  }
}

// A waiting desk's current request to this node, unless the node has had it.
fn Director.open_request(self, desk: Size, node: Size) -> MessageId? {
  request = @requests[Route { desk, node }]
  if @session.studio.in_flight.has(request) { request } else { none }
}

fn Director.is_waiting(self, desk: Size) -> Bool {
  @session.studio.desks[desk].task is :collecting(_) | :writing_back(_) | :writing(_)
}

// The rest of these methods fail with a Refusal if the line can't happen.

fn Director.progress_after(self, desk: Size, chore: Chore) -> Progress {
  (chapter, name) = (@session.chapter, @name(desk))
  if desk >= chapter.assistants {
    fail @refusal("{name} isn't an assistant, and has no chores")
  }

  @check_free(desk)
  :viewed(view) = @session.studio.desks[desk].task
    else fail @refusal("{name} needs a fresh view before starting an update")
  if not chapter.chores(view.desks(), desk).has(chore) {
    fail @refusal("{name}'s view shows no page {ready_for(chore)}")
  }

  progress = view.entries[desk].progress.after(chore)
  if @session.studio.desks[desk].conflict_with(progress) is some(missing) {
    fail @refusal(
      "{name} gave up update {missing.entry.version}, which may still turn up, "
        + "and has to repeat it or get a view that shows it"
    )
  }

  progress
}

table ready_for(chore: Chore) -> Str {
  :ink        => "that's penciled and ready to ink"
  :hand_on    => "that's inked and ready to hand on"
  :receive    => "that's handed on and ready to receive"
  :strike_off => "that its toner has received, ready to strike off"
  :tone       => "that's received and ready to tone"
}

// The desk's current request to each of these nodes.
fn Director.requests_to(self, desk: Size, nodes: [Size]) -> List<MessageId> {
  claim if succeeds { Director.refusal never called }

  @check_waiting(desk)
  var requests = Set<MessageId>()
  for node in nodes {
    @check_up(:node(node))
    if @open_request(desk, node) is some(request) and not requests.has(request) {
      requests.add(request)
    } else {
      fail @refusal("{@machine_name(:node(node))} can get {@name(desk)}'s request only once")
    }
  }

  requests.keys()
}

fn Director.check_held(self, desk: Size, nodes: [Size]) {
  claim if succeeds { Director.refusal never called }

  var wanted = Map<Size, Int>()
  for node in nodes {
    wanted.increment(node)
    if wanted[node] > (@held.get(Route { desk, node })?.size else 0) {
      fail @refusal("{@machine_name(:node(node))} has no reply left for {@name(desk)} to hear")
    }
  }
}

fn Director.check_free(self, desk: Size) {
  @check_up(:desk(desk))
  if @is_waiting(desk) {
    fail @refusal("{@name(desk)} is still waiting for the nodes")
  }
}

fn Director.check_waiting(self, desk: Size) {
  @check_up(:desk(desk))
  if not @is_waiting(desk) { fail @refusal("{@name(desk)} isn't waiting for the nodes") }
}

fn Director.check_up(self, machine: Machine) {
  if not @session.studio.is_up(machine) { fail @refusal("{@machine_name(machine)} is down") }
}

fn Director.check_down(self, machine: Machine) {
  if @session.studio.is_up(machine) { fail @refusal("{@machine_name(machine)} isn't down") }
}

fn Director.refusal(self, reason: Str) -> Refusal { Refusal { line: @line, reason } }
fn Director.name(self, desk: Size) -> Text { names.desk_name(@session.chapter, desk) }

fn Director.machine_name(self, machine: Machine) -> Text {
  names.machine_name(@session.chapter, machine)
}
