// What `Studio.step` claims. In each rule, `before` and `after` are the studio on either side of
// one step, which took `action` and returned `event`.
part of studio

// Each view, finished update and giving up joins its list, and nothing else does.
spec fn outcomes_are_recorded(before: Studio, event: Event?, after: Studio) -> Bool {
  step = after.now
  glances = if event is some(:returned(glance)) { [glance] } else { [] }
  finishes = if event is some(:finished(record)) { [Finish { step, record }] } else { [] }
  give_ups = if event is some(:gave_up(desk, _)) { [GiveUp { step, desk }] } else { [] }
  after.glances == before.glances + glances
    and after.finishes == before.finishes + finishes
    and after.give_ups == before.give_ups + give_ups
}

// The history has each new update, and says whether any was given up.
spec fn updates_are_recorded(before: Studio, event: Event?, after: Studio) -> Bool {
  published = if event is some(:published(record)) {
    before.past.with_update(record).published
  } else {
    before.past.published
  }

  after.past.published == published
    and after.past.has_given_up_update
      == (before.past.has_given_up_update or event is some(:gave_up(_, :update(_))))
}

// A request or a view is dated by this step. A new update is the one that the action gave, and
// carries the view that its assistant had.
spec fn event_is_true(before: Studio, action: Action, event: Event?, after: Studio) -> Bool {
  match event {
    some(:asked(desk)) => after.desks[desk].requested_at() == after.now
    some(:returned(glance)) => glance.returned_at == after.now
    some(:published(record)) => action == :publish(record.owner, record.entry.progress)
      and before.desks[record.owner].task is :viewed(view)
      and record.view == view
    else => true
  }
}

// No machine changes but the actor, so the simulator and the audit need look at no other.
spec fn only_the_actor_changes(before: Studio, action: Action, after: Studio) -> Bool {
  after.nodes.size == before.nodes.size
    and after.desks.size == before.desks.size
    and (every at, node in before.nodes {
      after.nodes[at] == node or before.actor(action) == :node(at)
    })
    and every id, desk in before.desks {
      after.desks[id] == desk or before.actor(action) == :desk(id)
    }
}

spec fn a_free_desk_can_ask(before: Studio, action: Action, event: Event?) -> Bool {
  :ask(desk) = action else return true
  before.desks[desk].task is not :idle | :viewed(_) or event == :asked(desk)
}

// A desk can give up just when it's waiting, and is then idle.
spec fn a_waiting_desk_can_give_up(
  before: Studio,
  action: Action,
  event: Event?,
  after: Studio,
) -> Bool {
  :give_up(desk) = action else return true
  if before.desks[desk].is_waiting() {
    event is some(:gave_up(id, wait))
      and id == desk
      and before.desks[desk].waits_for(wait)
      and after.desks[desk].task is :idle
  } else {
    event is none and after.desks[desk] == before.desks[desk]
  }
}

// No node or other desk changes, and no message is sent or called back.
spec fn giving_up_is_silent(before: Studio, action: Action, after: Studio) -> Bool {
  :give_up(desk) = action else return true
  after.nodes == before.nodes
    and after.in_flight == before.in_flight
    and after.sent == before.sent
    and every id, other in before.desks { id == desk or after.desks[id] == other }
}

// Nothing but its own crash or giving up sets a waiting desk back, or drops its request.
spec fn no_desk_is_set_back(before: Studio, action: Action, event: Event?, after: Studio) -> Bool {
  every id, desk in before.desks {
    if desk.is_waiting() and action != :crash(:desk(id)) and action != :give_up(id) {
      ends_wait(event, desk) or after.desks[id].is_nearer(desk) or after.desks[id].is_still_at(desk)
    }
  }
}

// A resend asks each node that hasn't answered.
spec fn a_resend_asks_again(action: Action, after: Studio) -> Bool {
  :resend(desk) = action else return true
  not after.desks[desk].is_waiting() or every node, has_answered in after.desks[desk].answered {
    has_answered or after.is_asking(desk, node)
  }
}

spec fn a_live_node_replies(before: Studio, action: Action, after: Studio) -> Bool {
  :deliver(id) = action else return true
  message = before.in_flight.get(id) else return true
  if not before.is_open_request(message) or not before.nodes[message.node].is_up { return true }
  after.in_flight.get(before.sent) is some(reply)
    and (reply.desk, reply.node) == (message.desk, message.node)
    and after.is_awaited_reply(reply)
}

spec fn an_awaited_reply_counts(
  before: Studio,
  action: Action,
  event: Event?,
  after: Studio,
) -> Bool {
  :deliver(id) = action else return true
  message = before.in_flight.get(id) else return true
  if not before.is_awaited_reply(message) { return true }
  desk = before.desks[message.desk]
  ends_wait(event, desk) or after.desks[message.desk].is_nearer(desk)
}

// The event gives the desk what it was waiting for.
spec fn ends_wait(event: Event?, desk: Desk) -> Bool {
  match event {
    some(:returned(glance)) => glance.desk == desk.id and glance.requested_at == desk.requested_at()
    some(:finished(record)) => record.owner == desk.id and desk.task == :writing(record)
    else => false
  }
}

// The message is its desk's current request, to a node that hasn't answered it.
spec fn Studio.is_open_request(self, message: Message) -> Bool {
  desk = @desks.get(message.desk) else return false
  message.body is :request(request)
    and desk.request() == request
    and message.round == desk.round
    and desk.answered.get(message.node) == false
}

spec fn Studio.is_asking(self, desk: Int, node: Int) -> Bool {
  any _, message in @in_flight {
    message.desk == desk and message.node == node and @is_open_request(message)
  }
}

spec fn Studio.is_awaited_reply(self, message: Message) -> Bool {
  desk = @desks.get(message.desk) else return false
  message.body is :reply(reply) and desk.awaits(message.node, message.round, reply)
}
