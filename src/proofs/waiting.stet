// How far a desk that's waiting on the nodes still has to go.
part of desk

// It has asked for a view, or started an update.
pub spec fn Desk.is_waiting(self) -> Bool {
  @task is :collecting(_) | :writing_back(_) | :writing(_)
}

pub spec fn Desk.waits_for(self, wait: Wait) -> Bool {
  match wait {
    :view(requested_at) => @requested_at() == requested_at
    :update(version) => @task is :writing(record) and record.entry.version == version
  }
}

// The most answers that it may still need, whatever the other desks do, short of giving up an
// update. After that it may need `History.extra_collects` more, and then this goes below zero.
pub spec fn Desk.answers_needed(self) -> Int {
  @rounds_left() * (@answered.size / 2 + 1) - @answers
}

// This counts the current round. A write-back comes between each two collects.
pub spec fn Desk.rounds_left(self) -> Int {
  match @task {
    :collecting(scan) => 2 * (@assistants + 2 - scan.collects.size) - 1
    :writing_back(scan) => 2 * (@assistants + 2 - scan.collects.size)
    :writing(_) => 1
    :idle | :viewed(_) | :down(_) => 0
  }
}

// This is the first answer that the node gives to the current round's request.
pub spec fn Desk.awaits(self, node: Int, round: Int, reply: Reply) -> Bool {
  round == @round and @answered.get(node) == false and match reply {
    :collected(_) => @task is :collecting(_)
    :stored => @task is :writing_back(_) | :writing(_)
  }
}

// The desk is waiting on the same request, and needs fewer answers.
pub spec fn Desk.is_nearer(self, before: Desk) -> Bool {
  @is_waiting()
    and @requested_at() == before.requested_at()
    and @answers_needed() < before.answers_needed()
}

// The desk is asking the same of the same nodes, and needs as many answers.
pub spec fn Desk.is_still_at(self, before: Desk) -> Bool {
  @round == before.round
    and @answered == before.answered
    and @request() == before.request()
    and @requested_at() == before.requested_at()
    and @answers_needed() == before.answers_needed()
}
