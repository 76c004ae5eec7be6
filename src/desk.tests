import ./samples { records_at }

// Has nodes 0 and 1, which are a majority of three, give this reply in the current round.
fn Desk.hear_majority(edit self, reply: Reply) -> Outcome? {
  round = @round
  expect @receive(0, round, reply, 2) is none
  @receive(1, round, reply, 3)
}

// A desk in a studio of two assistants, which has just seen them at versions 4 and 6.
fn desk_with_view(id: Size) -> Desk {
  var desk = Desk(id, 2, 3)
  found = records_at([4, 6])
  expect desk.ask_for_view(1)
  expect desk.request() == :collect
  expect desk.hear_majority(:collected(found)) is none
  expect desk.request() == :store(found)
  expect desk.hear_majority(:stored) is none
  expect desk.request() == :collect
  expect desk.hear_majority(:collected(found)) is some(:returned(_))
  desk
}

test "a view takes a collect, a write-back and a second collect" {
  expect desk_with_view(2).request() is none
}

test "a round ends at more than half of the nodes" {
  (nodes, majority) = each((1, 1), (2, 2), (3, 2), (4, 3), (5, 3))
  var desk = Desk(0, 1, nodes)
  expect desk.ask_for_view(1)
  round = desk.round
  for node in 0..majority {
    expect desk.round == round
    _ = desk.receive(node, round, :collected(records_at([0])), 2)
  }

  expect desk.task is :writing_back(_)
}

test "a repeated reply counts once" {
  var desk = Desk(0, 1, 3)
  expect desk.ask_for_view(1)
  for _ in 0..3 {
    _ = desk.receive(0, desk.round, :collected(records_at([0])), 2)
  }

  expect desk.task is :collecting(_)
}

test "a reply from before a crash is ignored" {
  var desk = Desk(0, 1, 1)
  expect desk.ask_for_view(1)
  stale_round = desk.round
  expect desk.crash() and desk.restart() and desk.ask_for_view(4)
  _ = desk.receive(0, stale_round, :collected(records_at([0])), 5)
  expect desk.task is :collecting(_)
}

test "an update takes the next version, and carries the view" {
  var desk = desk_with_view(1)
  some(:new(record)) = desk.publish(Progress { toned: 9 }) else panic("the update was refused")
  expect record.owner == 1 and record.entry == Entry { version: 7, progress: Progress { toned: 9 } }
  expect record.view is some(view) and view.entries.map(entry => entry.version) == [4, 6]
  expect desk.request() == :store([record])
  expect desk.hear_majority(:stored) == :finished(record)

  // That view is now too old for another update.
  expect desk.publish(Progress {}) is none
}

test "a reader can't publish" {
  var desk = desk_with_view(2)
  expect desk.publish(Progress {}) is none
}

test "after a crash, an assistant finishes the interrupted update before anything else" {
  var desk = desk_with_view(0)
  some(:new(record)) = desk.publish(Progress { inked: 5 }) else panic("the update was refused")
  expect desk.crash() and desk.request() is none
  expect desk.restart()
  expect not desk.ask_for_view(9)
  expect desk.request() == :store([record])
  expect desk.hear_majority(:stored) == :finished(record)
}
