// Why every step keeps all that the nodes, the desks and the messages say true to the history.
part of studio

spec fn Studio.is_true_to(self, past: History) -> Bool {
  nodes_are_sound(past, @nodes)
    and past.has_true_updates()
    and desks_are_sound(past, @desks)
    and all_are_sound(past, @desks, @in_flight)
    and (every glance in @glances { glance.is_justified(past) })
    and (every finish in @finishes { finish.is_sound(past) })
    and views_were_taken(past, @desks, @glances)
}

// The step has begun, but nothing has happened in it yet, so what the nodes hold may still change.
spec fn Studio.can_still_serve(self, message: Message) -> Bool {
  @is_true_to(@past.before_now()) and message.is_sound(@past.before_now(), @desks)
}

spec fn nodes_are_sound(past: History, nodes: [Node]) -> Bool {
  past.starts_blank()
    and past.only_advances()
    and past.node_count == nodes.size
    and past.now() >= 0
    and every at, node in nodes {
      past.is_full_set(node.records) and every assistant, record in node.records {
        past.held(past.now(), at, assistant) == record.entry.version
      }
    }
}

// How many of the nodes hold this update, or a later one.
spec fn count_holders(nodes: [Node], assistant: Int, version: Int) -> Int {
  nodes.count(node => (node.records.get(assistant)?.entry.version else 0) >= version)
}

spec fn desks_are_sound(past: History, desks: [Desk]) -> Bool {
  every id, desk in desks { desk.id == id and desk.is_sound(past) }
}

spec fn Message.is_sound(self, past: History, desks: [Desk]) -> Bool {
  opaque
  @desk < desks.size and @node < past.node_count and match @body {
    :request(request) => desks[@desk].may_have_sent(past, @round, request)
    :reply(reply) => desks[@desk].may_receive(past, @node, @round, reply)
  }
}

spec fn all_are_sound(past: History, desks: [Desk], in_flight: Map<MessageId, Message>) -> Bool {
  every _, message in in_flight { message.is_sound(past, desks) }
}

spec fn Finish.is_sound(self, past: History) -> Bool {
  @step <= past.now()
    and @record.owner < past.assistants()
    and past.is_made(@step, @record.owner, @record.entry.version)
}

// Each of the desk's views was returned by then or asked for since, and so is any that's on its
// way.
spec fn GiveUp.is_final(self, now: Int, desks: [Desk], glances: [Glance]) -> Bool {
  @step <= now
    and @desk < desks.size
    and (if desks[@desk].requested_at() is some(requested_at) { @step <= requested_at })
    and every glance in glances {
      glance.desk != @desk or glance.returned_at <= @step or @step <= glance.requested_at
    }
}

// Some desk returned this view as its own.
pub spec fn was_taken(glances: [Glance], view: View) -> Bool {
  any glance in glances {
    glance.source is :matching_collects and glance.view.value == view
  }
}

// A view may be lent again and again, but none comes from nowhere.
spec fn views_were_taken(past: History, desks: [Desk], glances: [Glance]) -> Bool {
  opaque
  (every glance in glances { was_taken(glances, glance.view) })
    and (every desk in desks {
      if desk.task is :viewed(view) { was_taken(glances, view) }
    })
    and every records in past.published {
      every record in records {
        if record.view is some(view) { was_taken(glances, view) }
      }
    }
}

proof fn first_history_is_sound(past: History, nodes: [Node], assistants: Size) {
  require nodes.size >= 1, past == history.first(nodes, nodes[0].records)
  require every node in nodes {
    node.records.size == assistants and every owner, record in node.records {
      record.owner == owner
        and record.entry.version == 0
        and record.entry.progress == Progress {}
        and record.view is none
        and not record.follows_unfinished
    }
  }

  claim nodes_are_sound(past, nodes), past.assistants() == assistants, past.now() == 0
  claim every assistant in 0..assistants {
    past.published[assistant].size == 1 and past.is_made(0, assistant, 0)
  }
}

// A step passes, and no node's record goes back.
proof fn moment_is_sound(past: History, before: [Node], after: [Node]) {
  require nodes_are_sound(past, before), after.size == before.size
  require every at, node in after {
    past.is_full_set(node.records) and every assistant, record in node.records {
      record.entry.version >= before[at].records[assistant].entry.version
    }
  }

  claim past.with_moment(after).extends(past), nodes_are_sound(past.with_moment(after), after)

  later = past.with_moment(after)
  prove later.extends(past)
}

proof fn update_is_sound(past: History, nodes: [Node], record: Record) {
  require nodes_are_sound(past, nodes)
  claim past.with_update(record).extends(past), nodes_are_sound(past.with_update(record), nodes)

  prove past.with_update(record).extends(past)
}

proof fn messages_stay_sound(
  past: History,
  later: History,
  before: [Desk],
  after: [Desk],
  in_flight: Map<MessageId, Message>,
) {
  require later.extends(past), later.only_advances(), past.now() >= 0, desks_are_sound(past, before)
  require after.size == before.size, every id, desk in after { desk.follows(before[id]) }
  require all_are_sound(past, before, in_flight)
  claim all_are_sound(later, after, in_flight)
}

proof fn time_passes(
  past: History,
  before: [Node],
  after: [Node],
  desks: [Desk],
  in_flight: Map<MessageId, Message>,
) {
  require nodes_are_sound(past, before), after.size == before.size
  require every at, node in after {
    past.is_full_set(node.records) and every assistant, record in node.records {
      record.entry.version >= before[at].records[assistant].entry.version
    }
  }

  require desks_are_sound(past, desks), all_are_sound(past, desks, in_flight)
  claim past.with_moment(after).extends(past), nodes_are_sound(past.with_moment(after), after)
  claim desks_are_sound(past.with_moment(after), desks),
    all_are_sound(past.with_moment(after), desks, in_flight)

  later = past.with_moment(after)
  moment_is_sound(past, before, after)
  prove every each in desks { each.is_sound(later) } by { desk_stays_sound(past, later, each) }
}

proof fn update_is_given_up(
  past: History,
  nodes: [Node],
  desks: [Desk],
  in_flight: Map<MessageId, Message>,
) {
  require nodes_are_sound(past, nodes),
    desks_are_sound(past, desks),
    all_are_sound(past, desks, in_flight)
  claim past.with_given_up_update().extends(past),
    nodes_are_sound(past.with_given_up_update(), nodes)
  claim desks_are_sound(past.with_given_up_update(), desks),
    all_are_sound(past.with_given_up_update(), desks, in_flight)

  later = past.with_given_up_update()
  prove later.extends(past)
}

proof fn holders_make_updates(past: History, nodes: [Node]) {
  require nodes_are_sound(past, nodes)
  claim every assistant in 0..past.assistants() {
    every version: Int {
      past.is_made(past.now(), assistant, version)
        == (2 * count_holders(nodes, assistant, version) > nodes.size)
    }
  }
}

proof fn sorted_holders(held: [Size], at: Size) {
  require held.is_sorted(), at < held.size
  claim held.count(version => version >= held[at]) >= held.size - at
  claim held.count(version => version >= held[at] + 1) < held.size - at

  // The list is sorted, so every node from here on holds it.
  prove held[at..].count(version => version >= held[at]) == held.size - at
}

proof fn holders_in_any_order(
  nodes: [Node],
  assistant: Size,
  held: [Size],
  reordered: [Size],
  least: Int,
) {
  require is_permutation(reordered, held), held.size == nodes.size
  require every at, node in nodes { node.records.get(assistant)?.entry.version == held[at] }
  claim count_holders(nodes, assistant, least) == reordered.count(version => version >= least)
}
