// How far a desk that's waiting on the nodes has got.
part of desk

// It has asked for a view, or started an update.
pub spec fn Desk.is_waiting(self) -> Bool {
  @task is :collecting(_) | :writing_back(_) | :writing(_)
}

pub spec fn Desk.waits_for(self, wait: Wait) -> Bool {
  match wait {
    :view(requested_at) => @requested_at() == requested_at
    :update(version) => @task is :writing(record) and record.entry.version == version
  }
}

// How many answers have counted toward the view or the update that it's waiting for. Each round
// ends at a bare majority. guarantees.stet says how high this can go before the wait is over.
pub spec fn Desk.answers_counted(self) -> Int {
  @rounds_done() * (@answered.size / 2 + 1) + @answers
}

// A write-back comes between each two collects, and an update has only one round.
pub spec fn Desk.rounds_done(self) -> Int {
  match @task {
    :collecting(scan) => 2 * scan.collects.size
    :writing_back(scan) => 2 * scan.collects.size - 1
    :writing(_) | :idle | :viewed(_) | :down(_) => 0
  }
}

// This is the first answer that the node gives to the current round's request.
pub spec fn Desk.awaits(self, node: Int, round: Int, reply: Reply) -> Bool {
  round == @round and @answered.get(node) == false and match reply {
    :collected(_) => @task is :collecting(_)
    :stored => @task is :writing_back(_) | :writing(_)
  }
}

// The desk is waiting on the same request, and has counted more answers.
pub spec fn Desk.is_nearer(self, before: Desk) -> Bool {
  @is_waiting()
    and @requested_at() == before.requested_at()
    and @answers_counted() > before.answers_counted()
}

// The desk is asking the same of the same nodes, and has counted as many answers.
pub spec fn Desk.is_still_at(self, before: Desk) -> Bool {
  @round == before.round
    and @answered == before.answered
    and @request() == before.request()
    and @requested_at() == before.requested_at()
    and @answers_counted() == before.answers_counted()
}
