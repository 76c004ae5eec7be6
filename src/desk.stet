// The rules that a desk follows. Any desk can ask for a view, and an assistant's can then publish
// an update. A desk works in rounds: it sends one request to every node, and waits for a majority.
part proofs/desk, proofs/waiting

import ./history { History, is_majority }
import ./node { Reply, Request }
import ./pages { Progress }
import ./records { Entry, Record, Step, View }
import ./scan { Glance, Scan }

pub type Task =
  | idle
  | collecting(Scan)
  | writing_back(Scan)
  | viewed(Frozen<View>)
  | writing(Record)
  | down(Record?)  // An update is saved to disk before it's sent, and stays until it's finished.

// What a reply may complete.
pub type Outcome = returned(Glance) | finished(Record)

// An update that a desk has just started.
pub type Update = new(Record) | repeated(Record)

// What a desk may be waiting for.
pub type Wait = view(requested_at: Step) | update(version: Size)

// The assistants' desks are numbered first, and the rest are readers'.
pub type Desk {
  pub readonly id: Size,
  pub readonly assistants: Size,
  pub readonly task: Task,
  // This is on disk too, so that no reply from before a crash is taken for a new one.
  pub readonly round: Size,
  pub readonly answered: List<Bool>,  // Whether each node has replied in this round.
  answers: Size = 0,
  // The last update, if it was given up. It's never resumed, but it may still turn up, so it stays
  // on disk to keep the next one from contradicting it, or from being lent too soon.
  given_up: Record? = none,
}
  claim @answers == @answered.count(has_answered => has_answered)

pub fn Desk.new(id: Size, assistants: Size, nodes: Size) -> Desk {
  Desk { id, assistants, task: :idle, round: 0, answered: List.filled(nodes, false) }
}

// What this round asks of each node. It's safe to send again, to those that haven't answered.
pub fn Desk.request(self) -> Request? {
  match @task {
    :collecting(_) => :collect
    :writing_back(scan) => :store(scan.newest)
    :writing(record) => :store([record])
    :idle | :viewed(_) | :down(_) => none
  }
}

// Returns false if the desk is busy or down.
pub fn Desk.ask_for_view(edit self, now: Step) -> Bool {
  claim result == (old @task is :idle | :viewed(_))
  claim if result { @requested_at() == now } else { self == old self }
  claim @follows(old self)
  claim every past: History {
    if (old self).is_ready(past, now) { @is_sound(past) }
  }

  if @task is not :idle | :viewed(_) { return false }
  @start_round(:collecting(Scan(@id, @assistants, now)))
  true
}

// The update that this desk gave up, if it has since got a view that lacks it.
pub fn Desk.missing_update(self) -> read Record? {
  record = try @given_up
  :viewed(view) = @task else return none
  if view.entries[@id].version < record.entry.version { record } else { none }
}

// A missing update can only be repeated, since any other would share its version, or undo work that
// another desk may yet see and rely on. Returns the missing update, if it rules out this progress.
pub fn Desk.conflict_with(self, progress: Progress) -> read Record? {
  missing = try @missing_update()
  if missing.entry.progress == progress { none } else { missing }
}

// Starts an update, which is the missing one just as it was, if there is one. Returns none unless
// this is an assistant who has just got a view, and the progress has no conflict.
pub fn Desk.publish(edit self, progress: Progress) -> Update? {
  claim @follows(old self)
  claim match result {
    some(:new(record)) => record.owner == @id
      and record.entry.progress == progress
      and old @task is :viewed(view)
      and record.view == view
    some(:repeated(record)) => old @task is :viewed(_) and @task == :writing(record)
    none => self == old self
  }

  claim every past: History {
    if (old self).is_sound(past) {
      if result is some(:new(record)) {
        if past.only_advances() { @is_sound(past.with_update(record)) }
      } else {
        @is_sound(past)
      }
    }
  }

  :viewed(view) = @task else return none
  if @id >= @assistants or @conflict_with(progress) is not none { return none }
  if @missing_update() is some(missing) { return :repeated(@start_writing(missing)) }

  // The view includes the assistant's own last update, so it gives the next version.
  version = view.entries[@id].version + 1
  follows_unfinished = @given_up is not none
  record = Record { owner: u32(@id), entry: Entry { version, progress }, view, follows_unfinished }
  prove every past: History {
    if past.only_advances() and @is_sound(past) {
      @is_last_update(past.with_update(record), record)
    }
  } by {
    update_is_true(past, self, view, record)
  }

  :new(@start_writing(record))
}

fn Desk.start_writing(edit self, take record: Record) -> Record {
  @given_up = none
  @start_round(:writing(record))
  record
}

// Stops waiting. Returns none if the desk is down, or isn't waiting.
pub fn Desk.give_up(edit self) -> Wait? {
  claim @follows(old self)
  claim if (old self).is_waiting() {
    result is some(given) and (old self).waits_for(given) and @task is :idle
  } else {
    result is none and self == old self
  }

  claim every past: History {
    if past.only_advances()
        and past.now() >= 0
        and (old self).is_sound(past)
        and (past.has_given_up_update or result is not some(:update(_))) {
      @is_sound(past)
    }
  }

  wait: Wait = match @task {
    :collecting(scan) | :writing_back(scan) => :view(scan.requested_at)
    :writing(record) => {
      prove every past: History {
        if past.only_advances() and past.now() >= 0 and @is_sound(past) {
          past.is_made(past.now(), @id, record.entry.version - 1)
        }
      } by {
        previous_update_is_made(past, record)
      }

      @given_up = record
      :update(record.entry.version)
    }
    :idle | :viewed(_) | :down(_) => return none
  }

  @start_round(:idle)
  wait
}

pub fn Desk.receive(edit self, node: Size, round: Size, reply: Reply, now: Step) -> Outcome? {
  claim @keeps_the_request(old self, result)
  claim if not is_majority(old @answered) {
    not is_majority(@answered)
      and (result is not none
        or if (old self).awaits(node, round, reply) {
          @is_nearer(old self)
        } else {
          @is_still_at(old self)
        })
  }

  claim @follows(old self)
  claim every past: History {
    if (old self).is_ready(past, now) and (old self).may_receive(past, node, round, reply) {
      @is_sound(past) and is_true_outcome(past, result)
    }
  }

  if round != @round or not @accept(reply) { return none }
  if not replace(edit @answered[node], true) { @answers += 1 }
  prove every past: History {
    if (old self).is_ready(past, now) and (old self).may_receive(past, node, round, reply) {
      @is_sound(past)
    }
  }

  if 2 * @answers <= @answered.size { return none }
  @finish_round(now)
}

// Returns false if the desk isn't waiting for such a reply.
fn Desk.accept(edit self, reply: Reply) -> Bool {
  match reply {
    :collected(records) => {
      if edit @task is :collecting(scan) {
        scan.add_reply(records)
        return true
      }

      false
    }
    :stored => @task is :writing_back(_) | :writing(_)
  }
}

fn Desk.finish_round(edit self, now: Step) -> Outcome? {
  proved require is_majority(@answered)
  claim @answered.size == old @answered.size and @answers == 0
  claim result is not none or (@is_waiting() and @rounds_done() == (old self).rounds_done() + 1)
  claim @keeps_the_request(old self, result)
  claim @follows(old self)
  claim every past: History {
    if (old self).is_ready(past, now) { @is_sound(past) and is_true_outcome(past, result) }
  }

  prove every past: History {
    if @is_ready(past, now) { @has_done_round(past) }
  } by {
    majority_does_the_round(past, self)
  }

  match @task {
    :collecting(so_far) => {
      var scan = so_far
      if scan.finish_collect(now) is some(glance) {
        prove every past: History {
          if @is_ready(past, now) { @is_settled(past, glance.view.started_at) }
        } by {
          stays_settled(past, self, glance.requested_at, glance.view.started_at)
        }

        @start_round(:viewed(glance.view))
        return :returned(glance)
      }

      @start_round(:writing_back(scan))
      none
    }
    :writing_back(so_far) => {
      var scan = so_far
      scan.start_next_collect(now)
      @start_round(:collecting(scan))
      none
    }
    :writing(record) => {
      outcome = Outcome.finished(record)
      @start_round(:idle)
      outcome
    }
    :idle | :viewed(_) | :down(_) => panic("only a desk that's waiting accepts replies")
  }
}

// Forgets all that isn't on disk. Returns false if the desk is down already.
pub fn Desk.crash(edit self) -> Bool {
  claim @follows(old self)
  claim every past: History {
    if past.only_advances() and (old self).is_sound(past) { @is_sound(past) }
  }

  match @task {
    :down(_) => return false
    :writing(record) => @start_round(:down(record))
    :idle | :collecting(_) | :writing_back(_) | :viewed(_) => @start_round(:down(none))
  }

  true
}

// An update that the crash interrupted is finished first. Returns false if the desk is up.
pub fn Desk.restart(edit self) -> Bool {
  claim @follows(old self)
  claim every past: History {
    if (old self).is_sound(past) { @is_sound(past) }
  }

  :down(unfinished) = @task else return false
  @start_round(if unfinished is some(record) { :writing(record) } else { :idle })
  true
}

fn Desk.start_round(edit self, take task: Task) {
  @task = task
  @round += 1
  @answered = List.filled(@answered.size, false)
  @answers = 0
}
