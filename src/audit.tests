// The desks never break a rule, so these tests make up views that do.
import ./records { Entry }
import ./samples { record_of, records_at }

const reader = 2

// Two assistants, whose records are on the only node.
fn Audit.see(edit self, now: Step, held: [Size], event: Event?) {
  @observe(now, [Node { records: records_at(held) }], :node(0), event)
}

fn glance_at(desk: Size, versions: [Size], asked: Step, instant: Step, returned: Step) -> Glance {
  entries = records_at(versions).map(record => record.entry)
  view = View { entries, taken_by: desk, started_at: asked, instant, finished_at: returned }
  Glance {
    desk,
    requested_at: asked,
    returned_at: returned,
    view: Frozen.of(view),
    source: :matching_collects,
    collects: [copy versions, copy versions],
  }
}

// The reader asks at step 1. Assistant 0's update is made at step 6, and assistant 1's at step 7.
fn audit_of_two_updates() -> Audit {
  var audit = Audit(Chapter { pages: 2, assistants: 2 }, 3)
  audit.see(1, [0, 0], :asked(reader))
  audit.see(2, [0, 0], :asked(0))
  audit.see(3, [0, 0], :returned(glance_at(0, [0, 0], 2, 2, 3)))
  audit.see(4, [0, 0], :published(record_of(0, 1)))
  audit.see(5, [0, 0], :published(record_of(1, 1)))
  audit.see(6, [1, 0], none)
  audit.see(7, [1, 1], none)
  audit
}

fn Audit.see_glance(edit self, glance: Glance) {
  @see(glance.returned_at, [1, 1], :returned(glance))
}

test "a view passes only with an instant at which it was true" {
  (first, second, instant) = (each(0..2), each(0..2), each(0..12))
  var audit = audit_of_two_updates()
  glance = glance_at(reader, [first, second], 1, instant, 10)
  if 1 <= instant <= 10 and first == Int(instant >= 6) and second == Int(instant >= 7) {
    expect audit.see_glance(glance) succeeds
  } else {
    expect audit.see_glance(glance) fails :not_instantaneous
  }
}

test "a view that misses a finished update is caught" {
  var audit = audit_of_two_updates()
  audit.see(8, [1, 1], :finished(record_of(1, 1)))
  audit.see(9, [1, 1], :asked(reader))
  expect audit.see_glance(glance_at(reader, [1, 0], 9, 9, 10)) fails :stale
}

test "two views that are each newer for one assistant are caught" {
  var audit = audit_of_two_updates()
  audit.see_glance(glance_at(reader, [1, 0], 1, 6, 10))
  expect audit.see_glance(glance_at(reader, [0, 1], 1, 6, 11)) fails :unordered
}

test "a view is compared with earlier views that have more updates, too" {
  var audit = audit_of_two_updates()
  audit.see(8, [1, 1], :published(record_of(0, 2)))
  audit.see(9, [2, 1], :published(record_of(0, 3)))
  audit.see(10, [3, 1], :returned(glance_at(reader, [3, 1], 1, 10, 10)))
  expect audit.see_glance(glance_at(reader, [0, 2], 1, 6, 11)) fails :unordered
}

test "an update counts from when more than half of the nodes hold it" {
  (nodes, majority) = each((2, 2), (3, 2), (4, 3))
  var audit = Audit(Chapter { pages: 2, assistants: 2 }, 3)
  var held = List.filled(nodes, Node { records: records_at([0, 0]) })
  audit.observe(1, held, :desk(reader), :asked(reader))
  audit.observe(2, held, :desk(0), :published(record_of(0, 1)))
  for node in 0..nodes {
    held[node].records = records_at([1, 0])
    (now, version) = (3 + node, Int(node + 1 >= majority))
    expect audit.observe(
      now,
      held,
      :node(node),
      :returned(glance_at(reader, [version, 0], 1, now, now)),
    ) succeeds
  }
}

test "a view that misstates any of its times is caught" {
  var audit = audit_of_two_updates(), glance = glance_at(reader, [1, 1], 1, 8, 10)
  match each(0..4) {
    0 => glance.requested_at = 2
    1 => glance.returned_at = 9
    2 => glance.view.edit_value(view => view.started_at = 2)
    else => glance.view.edit_value(view => view.finished_at = 9)
  }

  expect audit.see(10, [1, 1], :returned(glance)) fails :not_instantaneous
}

test "a borrowed view passes only if the lender took it during the request" {
  var audit = audit_of_two_updates()
  lent = glance_at(0, [0, 0], 2, 2, 3).view
  borrowed = Glance { ..glance_at(reader, [1, 0], 1, 2, 10), view: lent, source: :borrowed_from(0) }
  expect audit.see_glance(borrowed) succeeds
  expect audit.see_glance(Glance { ..borrowed, source: :borrowed_from(1) }) fails :badly_borrowed

  audit.see(11, [1, 1], :asked(reader))
  expect audit.see_glance(Glance {
    ..borrowed,
    requested_at: 11,
    returned_at: 12,
  }) fails :badly_borrowed
}

test "a borrowed view has to be the lender's, and to lie wholly within the request" {
  // Assistant 0 takes a view in steps 2-4. Each unfair case is asked for too late, has another view
  // than the one that was stored, or is returned too soon.
  (asked_at, instant, returned_at, is_fair) =
    each((1, 3, 7, true), (3, 3, 7, false), (1, 2, 7, false), (1, 3, 4, false))
  var audit = Audit(Chapter { pages: 2, assistants: 2 }, 3)
  audit.see(2, [0, 0], :asked(0))
  audit.see(asked_at, [0, 0], :asked(reader))
  audit.see(4, [0, 0], :returned(glance_at(0, [0, 0], 2, 3, 4)))
  audit.see(4, [1, 0], :published(record_of(0, 1)))

  own = glance_at(reader, [1, 0], asked_at, instant, returned_at)
  borrowed = Glance {
    ..own,
    view: glance_at(0, [0, 0], 2, instant, 4).view,
    source: :borrowed_from(0),
  }

  if is_fair {
    expect audit.see_glance(borrowed) succeeds
  } else {
    expect audit.see_glance(borrowed) fails :badly_borrowed
  }
}

test "an update that nobody published is caught" {
  var audit = audit_of_two_updates(), altered = glance_at(reader, [1, 1], 1, 8, 10)
  altered.view.edit_value(view => view.entries[1].progress.inked = 0)
  expect audit.see_glance(altered) fails :invented
  expect audit.see_glance(glance_at(reader, [2, 1], 1, 8, 10)) fails :invented
}

test "a lost page is caught" {
  var audit = Audit(Chapter { pages: 2, assistants: 2 }, 3)
  var record = record_of(0, 1)
  record.entry.progress.struck_off = 1
  audit.see(1, [1, 0], :published(record))
  audit.see(2, [1, 0], :asked(reader))

  var glance = glance_at(reader, [1, 0], 2, 2, 3)
  glance.view.edit_value(view => view.entries[0] = record.entry)
  expect audit.see(3, [1, 0], :returned(glance)) fails :lost_page
}
