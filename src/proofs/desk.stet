// What a desk knows about the history, and what its messages tell it.
part of desk

pub spec fn Desk.is_sound(self, past: History) -> Bool {
  @assistants == past.assistants()
    and @answered.size == past.node_count
    and @knows_given_up(past)
    and match @task {
      :idle | :down(none) => @is_settled(past, past.now())
      :viewed(view) => past.is_true_view(view) and @is_settled(past, view.started_at)
      :down(some(record)) => @is_last_update(past, record)
      :writing(record) => @is_last_update(past, record) and @has_stored(past, [record])
      :writing_back(scan) => scan.is_writing_back(past)
        and scan.desk == @id
        and @is_settled(past, scan.requested_at)
        and @has_stored(past, scan.newest)
      :collecting(scan) => scan.is_collecting(past)
        and scan.desk == @id
        and @is_settled(past, scan.requested_at)
        and @has_collected(past, scan)
    }
}

// An update that's kept as given up is the desk's last, and isn't being written.
spec fn Desk.knows_given_up(self, past: History) -> Bool {
  record = @given_up else return true
  past.has_given_up_update
    and @is_last_update(past, record)
    and @task is not :writing(_) | :down(some(_))
}

// If this is an assistant's desk, its last update was made by that step, or the one before if the
// last was given up.
spec fn Desk.is_settled(self, past: History, step: Int) -> Bool {
  @id >= past.assistants()
    or past.is_made(step, @id, past.published[@id].size - 1 - Int(@given_up is not none))
}

spec fn Desk.is_last_update(self, past: History, record: Record) -> Bool {
  record.owner == @id
    and @id < past.assistants()
    and past.is_true_record(record)
    and record.view is not none
    and record.entry.version == past.published[@id].size - 1
}

spec fn Desk.has_stored(self, past: History, records: [Record]) -> Bool {
  every node, has_answered in @answered {
    if has_answered { past.holds(past.now(), node, records) }
  }
}

spec fn Desk.has_collected(self, past: History, scan: Scan) -> Bool {
  every node, has_answered in @answered {
    if has_answered { past.is_covered(scan.collect_started_at, node, scan.newest) }
  }
}

pub spec fn Desk.is_ready(self, past: History, now: Int) -> Bool {
  past.starts_blank() and past.only_advances() and past.now() == now and @is_sound(past)
}

// The records that this round asks the nodes to store.
pub spec fn Desk.storing(self) -> List<Record> {
  match @task {
    :writing_back(scan) => scan.newest
    :writing(record) => [record]
    :idle | :collecting(_) | :viewed(_) | :down(_) => []
  }
}

// When this round's collect started, if it is one.
pub spec fn Desk.collecting_since(self) -> Int {
  if @task is :collecting(scan) { scan.collect_started_at } else { 0 }
}

// When the view that the desk is working on was asked for.
pub spec fn Desk.requested_at(self) -> Step? {
  if @task is :collecting(scan) | :writing_back(scan) { scan.requested_at } else { none }
}

// A request stays open until it's answered, and then the desk has that view.
pub spec fn Desk.keeps_the_request(self, before: Desk, outcome: Outcome?) -> Bool {
  if outcome is some(:returned(glance)) {
    before.task is :collecting(scan)
      and glance.desk == scan.desk
      and glance.requested_at == scan.requested_at
      and @task == :viewed(glance.view)
  } else if outcome is some(:finished(record)) {
    before.task == :writing(record) and @task is :idle
  } else {
    @requested_at() == before.requested_at()
  }
}

// No round's number is used again, and a round asks for the same thing all through.
pub spec fn Desk.follows(self, before: Desk) -> Bool {
  @id == before.id
    and @round >= before.round
    and (@round > before.round
      or (@storing() == before.storing() and @collecting_since() == before.collecting_since()))
}

pub spec fn Desk.may_have_sent(self, past: History, round: Int, request: Request) -> Bool {
  round <= @round and match request {
    :collect => true
    :store(records) => (every record in records { past.is_true_record(record) })
      and (round < @round or records == @storing())
  }
}

pub spec fn Desk.may_receive(self, past: History, node: Int, round: Int, reply: Reply) -> Bool {
  round <= @round and match reply {
    :collected(records) => past.is_full_set(records)
      and (round < @round or past.is_covered(@collecting_since(), node, records))
    :stored => round < @round or past.holds(past.now(), node, @storing())
  }
}

pub spec fn is_true_outcome(past: History, outcome: Outcome?) -> Bool {
  match outcome {
    none => true
    some(:returned(glance)) => glance.is_justified(past) and glance.returned_at == past.now()
    some(:finished(record)) =>
      past.is_true_record(record) and past.is_made(past.now(), record.owner, record.entry.version)
  }
}

// What a round has achieved once a majority has answered.
spec fn Desk.has_done_round(self, past: History) -> Bool {
  (every record in @storing() { past.is_made(past.now(), record.owner, record.entry.version) })
    and if @task is :collecting(scan) { scan.misses_nothing(past) } else { true }
}

proof fn majority_does_the_round(past: History, desk: Desk) {
  require desk.is_sound(past), is_majority(desk.answered)
  claim desk.has_done_round(past)

  prove every record in desk.storing() {
    past.is_made(past.now(), record.owner, record.entry.version)
  } by {
    history.made_if_majority_holds(
      past,
      desk.answered,
      past.now(),
      record.owner,
      record.entry.version,
    )
  }

  // A collect can't miss an update that a majority held, since one of those nodes has answered.
  if desk.task is :collecting(scan) {
    prove every assistant, record in scan.newest {
      not past.is_made(scan.collect_started_at, assistant, record.entry.version + 1)
    } by {
      history.not_made_if_majority_lacks(
        past,
        desk.answered,
        scan.collect_started_at,
        assistant,
        record.entry.version + 1,
      )
    }
  }
}

// An assistant's view has its own last update, so no version is used twice or skipped.
proof fn update_is_true(past: History, desk: Desk, view: View, record: Record) {
  require past.only_advances(), past.is_true_view(view), desk.is_settled(past, view.started_at)
  require record.owner == desk.id,
    desk.id < past.assistants(),
    record.view is some(own) and own.value == view
  require desk.id < view.entries.size, record.entry.version == view.entries[desk.id].version + 1
  require desk.knows_given_up(past),
    record.follows_unfinished == (desk.given_up is not none),
    if desk.given_up is some(last) { last.entry.version < record.entry.version }
  claim desk.is_last_update(past.with_update(record), record)

  last = past.published[desk.id].size - 1
  if record.entry.version <= last {
    history.made_stays_made(
      past, view.started_at, view.instant, desk.id, last, record.entry.version,
    )
  }
}

// An update's view has the one before it, which was therefore made.
proof fn previous_update_is_made(past: History, record: Record) {
  require past.only_advances(),
    past.is_true_record(record),
    past.now() >= 0,
    record.view is not none
  claim past.is_made(past.now(), record.owner, record.entry.version - 1)

  if record.view is some(view) {
    previous = record.entry.version - 1
    history.made_stays_made(past, view.instant, past.now(), record.owner, previous, previous)
  }
}

proof fn stays_settled(past: History, desk: Desk, earlier: Int, later: Int) {
  require past.only_advances(), 0 <= earlier <= later <= past.now(), desk.is_settled(past, earlier)
  claim desk.is_settled(past, later)
}

// What a desk knows stays true while time passes and other desks publish.
pub proof fn desk_stays_sound(past: History, later: History, desk: Desk) {
  require later.extends(past), later.only_advances(), past.now() >= 0, desk.is_sound(past)
  require desk.id >= past.assistants() or later.published[desk.id] == past.published[desk.id]
  claim desk.is_sound(later)

  if desk.is_settled(past, past.now()) { stays_settled(later, desk, past.now(), later.now()) }
  prove every node, has_answered in desk.answered {
    if has_answered { later.holds(later.now(), node, desk.storing()) }
  } by {
    history.holds_for_good(past, later, node, desk.storing())
  }
}
