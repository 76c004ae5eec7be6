import ./records { Entry, View }

const chapter = Chapter { pages: 12, assistants: 2 }

fn sample_glance() -> Glance {
  busy = Progress { inked: 4, handed_on: 3, struck_off: 1, received: 3, toned: 2 }
  entries: List<Entry> = [
    Entry { version: 13, progress: busy },
    Entry {
      version: 15,
      progress: Progress { inked: 6, handed_on: 3, struck_off: 3, received: 1 },
    },
  ]
  Glance {
    desk: 2,
    requested_at: 10,
    returned_at: 90,
    view: Frozen.of(View { entries, taken_by: 0, started_at: 20, instant: 30, finished_at: 40 }),
    source: :borrowed_from(1),
    collects: [[13, 14], [14, 16]],
  }
}

test "a borrowed view names its lender, and who took it when" {
  expect describe(chapter, 90, :returned(sample_glance()))
    == [
      "    90  Reader 1 gets the view asked for at step 10",
      "          Aki at update 13: penciled 5-6; inked 4; handed on 2-3; received 9; toned 7-8",
      "          Ben at update 15: inked 10-12; received 1",
      "          Collected (13 14) (14 16).",
      "          Ben went from update 14 to 16, so this view is borrowed from update 16.",
      "          Aki took it in steps 20-40, within this request. The desks stood this way at step 30.",
    ].join("\n")
}

test "crashes and restarts name the machine" {
  expect describe(chapter, 7, :crashed(:node(0))) == "     7  Node 1 crashes"
  expect describe(chapter, 1234567, :restarted(:desk(1))) == "1234567  Ben's desk restarts"
}

test "a large studio numbers the assistants that it has no names for" {
  large = Chapter { pages: 1, assistants: 9 }
  expect [7, 8, 9].map(desk => name(large, desk)) == ["Hana", "Assistant 9", "Reader 1"]
  expect page_list(large, 8, Progress {}) == "no pages"
}
