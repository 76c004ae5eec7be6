// The nodes, the desks and the network between them. The caller chooses what happens at each step,
// so messages may be delayed, reordered, repeated or lost, and any machine may crash at any time.
part step_rules, proofs/studio

import ./desk { Desk, Wait, desk_stays_sound }
import ./history { History }
import ./node { Node, Reply, Request }
import ./pages { Progress }
import ./records { Record, Step, View }
import ./scan { Glance }

pub type Machine = node(Size) | desk(Size)
pub type MessageId = Size
pub type Body = request(Request) | reply(Reply)

// A request goes from the desk to the node, and its reply comes back with the same round.
pub data Message { desk: Size, node: Size, round: Size, body: Body }

pub type Action =
  | ask(desk: Size)
  | publish(desk: Size, Progress)
  | resend(desk: Size)
  | give_up(desk: Size)
  | deliver(MessageId)
  | duplicate(MessageId)
  | lose(MessageId)
  | crash(Machine)
  | restart(Machine)

pub type Event =
  | asked(desk: Size)
  | returned(Glance)
  | published(Record)
  | repeated(Record)  // An update that was given up starts again.
  | finished(Record)
  | gave_up(desk: Size, Wait)
  | crashed(Machine)
  | restarted(Machine)

pub data Finish { step: Step, record: Record }
pub data GiveUp { step: Step, desk: Size }

pub type Studio {
  pub readonly now: Step,
  pub readonly nodes: List<Node>,
  pub readonly desks: List<Desk>,
  pub readonly in_flight: Map<MessageId, Message>,
  pub readonly sent: Size,  // How many messages have been sent, which is also the next one's id.
  // These hold all that has happened, for the proofs in guarantees.stet.
  pub readonly past: ProofOnly<History>,
  pub readonly glances: ProofOnly<List<Glance>> = proof_only([]),
  pub readonly finishes: ProofOnly<List<Finish>> = proof_only([]),
  pub readonly give_ups: ProofOnly<List<GiveUp>> = proof_only([]),
}
  claim @past.now() == @now and @is_true_to(@past)
  claim every desk in @desks { not history.is_majority(desk.answered) }
  claim every id, _ in @in_flight { id < @sent }
  claim every give_up in @give_ups { give_up.is_final(@now, @desks, @glances) }

pub fn Studio.new(nodes: Size, assistants: Size, readers: Size) -> Studio {
  require nodes >= 1

  blank_nodes = List.filled(nodes, Node(assistants))
  proof first_history_is_sound(
    history.first(blank_nodes, blank_nodes[0].records),
    blank_nodes,
    assistants,
  )
  Studio {
    now: 0,
    past: proof_only(history.first(blank_nodes, blank_nodes[0].records)),
    nodes: blank_nodes,
    desks: List.filled_by(assistants + readers, id => Desk(id, assistants, nodes)),
    in_flight: Map(),
    sent: 0,
  }
}

pub fn Studio.is_up(self, machine: Machine) -> Bool {
  match machine {
    :node(node) => @nodes[node].is_up
    :desk(desk) => @desks[desk].task is not :down(_)
  }
}

pub fn Studio.machines(self) -> List<Machine> {
  nodes = List.filled_by(@nodes.size, node => Machine.node(node))
  desks = List.filled_by(@desks.size, desk => Machine.desk(desk))
  nodes + desks
}

pub fn Studio.machines_up(self) -> List<Machine> { @machines().filter(machine => @is_up(machine)) }

// For each assistant, the newest update that a majority of the nodes, up or down, hold or have
// passed.
pub fn Studio.majority_versions(self) -> List<Size> {
  claim result.size == @past.assistants()
  claim every assistant, version in result {
    @past.is_made(@now, assistant, version) and not @past.is_made(@now, assistant, version + 1)
  }

  proof holders_make_updates(@past, @nodes)
  List.filled_by(@nodes[0].records.size, assistant => majority_version(@nodes, assistant))
}

fn majority_version(nodes: [Node], assistant: Size) -> Size {
  require nodes.size >= 1
  claim 2 * count_holders(nodes, assistant, result) > nodes.size
  claim 2 * count_holders(nodes, assistant, result + 1) <= nodes.size

  held = nodes.map(node => node.records[assistant].entry.version)
  in_order = held.sorted()
  middle = (held.size - 1) / 2
  proof sorted_holders(in_order, middle)
  proof holders_in_any_order(nodes, assistant, held, in_order, in_order[middle])
  proof holders_in_any_order(nodes, assistant, held, in_order, in_order[middle] + 1)
  in_order[middle]
}

// The one machine that this action may change. There's none if it only touches the network.
pub fn Studio.actor(self, action: Action) -> Machine? {
  match action {
    :ask(desk) | :publish(desk, _) | :resend(desk) | :give_up(desk) => :desk(desk)
    :crash(machine) | :restart(machine) => machine
    :deliver(id) => {
      message = try @in_flight.get(id)
      if message.body is :request(_) { :node(message.node) } else { :desk(message.desk) }
    }
    :duplicate(_) | :lose(_) => none
  }
}

// An action that isn't possible now, such as restarting a machine that's up, only passes the time.
pub fn Studio.step(edit self, action: Action) -> Event? {
  // The proofs' history gains this step, and no more. The named rules are in step_rules.stet.
  claim @now == old @now + 1 and @past.extends(old @past)
  claim outcomes_are_recorded(old self, result, self)
  claim updates_are_recorded(old self, result, self)

  // The caller can tell what happened from the event and the actor.
  claim event_is_true(old self, action, result, self)
  claim only_the_actor_changes(old self, action, self)

  // A desk chooses when it starts to wait, and may stop.
  claim a_free_desk_can_ask(old self, action, result)
  claim a_waiting_desk_can_give_up(old self, action, result, self)
  claim giving_up_is_silent(old self, action, self)

  // Others can't undo a waiting desk's progress, and three steps always bring it nearer.
  claim no_desk_is_set_back(old self, action, result, self)
  claim a_resend_asks_again(action, self)
  claim a_live_node_replies(old self, action, self)
  claim an_awaited_reply_counts(old self, action, result, self)

  @pass_time()

  // Delivering a request redoes the moment that has just been added.
  prove @past.before_now() == old @past
  match action {
    :ask(desk) => @ask(desk)
    :publish(desk, progress) => @publish(desk, progress)
    :give_up(desk) => @give_up(desk)
    :crash(machine) => @crash(machine)
    :restart(machine) => @restart(machine)
    :deliver(id) => @deliver(try @in_flight.swap_remove(id))
    :resend(desk) => {
      @send_requests(desk)
      none
    }
    :duplicate(id) => {
      @send(try @in_flight.get(id))
      none
    }
    :lose(id) => {
      _ = @in_flight.swap_remove(id)
      none
    }
  }
}

fn Studio.pass_time(edit self) {
  proof time_passes(@past, @nodes, @nodes, @desks, @in_flight)
  @now += 1
  @past = proof_only(@past.with_moment(@nodes))
}

fn Studio.ask(edit self, desk: Size) -> Event? {
  if not @desks[desk].ask_for_view(@now) { return none }
  @send_requests(desk)
  :asked(desk)
}

fn Studio.publish(edit self, desk: Size, progress: Progress) -> Event? {
  claim @past.extends((old @past).before_now()) and updates_are_recorded(old self, result, self)

  event: Event = match try @desks[desk].publish(progress) {
    :repeated(record) => :repeated(record)
    :new(record) => {
      @past = proof_only(@past.with_update(record))
      proof update_is_sound(old @past, @nodes, record)
      proof messages_stay_sound(old @past, @past, old @desks, @desks, @in_flight)
      prove every id, other in @desks {
        if id != desk { other.is_sound(@past) }
      } by {
        desk_stays_sound(old @past, @past, other)
      }

      :published(record)
    }
  }

  @send_requests(desk)
  event
}

fn Studio.give_up(edit self, desk: Size) -> Event? {
  if @desks[desk].task is :writing(_) {
    proof update_is_given_up(@past, @nodes, @desks, @in_flight)
    @past = proof_only(@past.with_given_up_update())
  }

  wait = try @desks[desk].give_up()
  proof messages_stay_sound(@past, @past, old @desks, @desks, @in_flight)
  @give_ups = proof_only(@give_ups + [GiveUp { step: @now, desk }])
  :gave_up(desk, wait)
}

fn Studio.crash(edit self, machine: Machine) -> Event? {
  was_up = match machine {
    :node(node) => replace(edit @nodes[node].is_up, false)
    :desk(desk) => @desks[desk].crash()
  }

  if was_up { :crashed(machine) } else { none }
}

fn Studio.restart(edit self, machine: Machine) -> Event? {
  match machine {
    :node(node) => if replace(edit @nodes[node].is_up, true) { return none }
    :desk(desk) => {
      if not @desks[desk].restart() { return none }
      @send_requests(desk)
    }
  }

  :restarted(machine)
}

// A request goes to its node, and a reply to its desk. Either is lost if that machine is down.
fn Studio.deliver(edit self, message: Message) -> Event? {
  proved require message.is_sound(@past, @desks), @can_still_serve(message)
  claim @past.extends((old @past).before_now()) and updates_are_recorded(old self, result, self)

  match message.body {
    :request(request) => {
      if @nodes[message.node].is_up { @deliver_request(message, request) }
      none
    }
    :reply(reply) => @deliver_reply(message, reply)
  }
}

// Nothing else changes what a node holds, so only this has to correct the step's moment in `past`.
fn Studio.deliver_request(edit self, message: Message, request: Request) {
  proved require message.body == :request(request), @can_still_serve(message)

  reply = Message { ..message, body: :reply(@nodes[message.node].answer(request)) }
  proof time_passes(@past.before_now(), old @nodes, @nodes, @desks, @in_flight)
  @past = proof_only(@past.before_now().with_moment(@nodes))
  @send(reply)
}

fn Studio.deliver_reply(edit self, message: Message, reply: Reply) -> Event? {
  proved require message.body == :reply(reply), message.is_sound(@past, @desks)

  round = @desks[message.desk].round
  outcome = @desks[message.desk].receive(message.node, message.round, reply, @now)
  proof messages_stay_sound(@past, @past, old @desks, @desks, @in_flight)
  if outcome is some(:returned(glance)) { @glances = proof_only(@glances + [glance]) }
  if @desks[message.desk].round != round { @send_requests(message.desk) }
  match try outcome {
    :returned(glance) => :returned(glance)
    :finished(record) => {
      @finishes = proof_only(@finishes + [Finish { step: @now, record }])
      :finished(record)
    }
  }
}

// Sends the desk's request, if it has one, to each node that hasn't answered it.
fn Studio.send_requests(edit self, desk: Size) {
  claim if @desks[desk].is_waiting() {
    every node, has_answered in @desks[desk].answered { has_answered or @is_asking(desk, node) }
  }

  request = @desks[desk].request() else return
  for node in 0..@nodes.size {
    invariant every earlier in 0..node {
      @desks[desk].answered[earlier] or @is_asking(desk, earlier)
    }

    if not @desks[desk].answered[node] {
      @send(Message { desk, node, round: @desks[desk].round, body: :request(request) })
    }
  }
}

fn Studio.send(edit self, take message: Message) {
  proved require message.is_sound(@past, @desks)

  @in_flight[@sent] = message
  @sent += 1
}
