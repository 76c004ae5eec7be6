import ./samples { records_at, view_in }

// Each collect takes 5 steps, as does each write-back. The view in each sample update was asked for
// at the step of that update's number. Updates whose numbers are in `unfinished` were given up.
fn scan_of(collects: [List<Size>], requested_at: Step = 0, unfinished: List<Size> = []) -> Glance? {
  var scan = Scan(7, collects[0].size, requested_at)
  for at, found in collects {
    var records = records_at(found)
    for edit record in records {
      record.follows_unfinished = unfinished.any(version => version + 1 == record.entry.version)
    }

    scan.add_reply(records)
    if scan.finish_collect(15 + 10 * at) is some(glance) { return glance }
    scan.start_next_collect(20 + 10 * at)
  }

  none
}

test "one collect is never enough" { expect scan_of([[0, 0]]) is none }

test "two matching collects give a view of the instant between them" {
  expect scan_of([[1, 0], [1, 1], [1, 1]], requested_at: 10) == Glance {
    desk: 7,
    requested_at: 10,
    returned_at: 35,
    view: Frozen.of(View {
      entries: records_at([1, 1]).map(record => record.entry),
      taken_by: 7,
      started_at: 10,
      instant: 30,
      finished_at: 35,
    }),
    source: :matching_collects,
    collects: [[1, 0], [1, 1], [1, 1]],
  }
}

test "nothing is borrowed from assistants who have each made one update" {
  expect scan_of([[3, 5], [4, 5], [4, 6]]) is none
}

test "the view is borrowed from an assistant who has made two updates" {
  in_two_collects: List<List<Size>> = [[3, 5], [3, 6], [4, 7]]
  in_one_collect: List<List<Size>> = [[3, 5], [4, 7]]
  glance = scan_of(each(in_two_collects, in_one_collect)) else panic("the scan didn't end")
  expect glance.source == :borrowed_from(1)
  expect glance.view.value == view_in(1, 7)
}

test "a collect takes each assistant's newest record from any reply" {
  var scan = Scan(0, 2, 1)
  scan.add_reply(records_at([2, 0]))
  scan.add_reply(records_at([1, 3]))
  expect scan.newest == records_at([2, 3])
}

test "the slowest scan takes two collects more than there are assistants" {
  glance = scan_of([[0, 0], [1, 0], [1, 1], each([1, 1], [2, 1], [1, 2])])
  expect glance?.collects.size == 4
}

test "an update that follows an unfinished one has to be three past the first collect" {
  given_up: List<Size> = [4, 5]
  expect scan_of([[3], [5]], unfinished: given_up) is none
  expect scan_of([[3], [5], [5]], unfinished: given_up)?.source == :matching_collects
  expect scan_of([[3], [5], [6]], unfinished: given_up)?.source == :borrowed_from(0)
  expect scan_of([[3, 6], [5, 8]], unfinished: given_up)?.source == :borrowed_from(1)
}

test "when a view was asked for plays no part in whether it's lent" {
  expect scan_of([[3], [5]], requested_at: each(4..=6))?.source == :borrowed_from(0)
}
