import ./records { Entry, View }

const chapter = Chapter { pages: 12, assistants: 2 }

fn sample_glance() -> Glance {
  busy = Progress { inked: 4, handed_on: 3, struck_off: 1, received: 3, toned: 2 }
  entries: List<Entry> = [
    Entry { version: 13, progress: busy },
    Entry {
      version: 15,
      progress: Progress { inked: 6, handed_on: 3, struck_off: 3, received: 1 },
    },
  ]
  Glance {
    desk: 2,
    requested_at: 10,
    returned_at: 90,
    view: Frozen.of(View { entries, taken_by: 0, started_at: 20, instant: 30, finished_at: 40 }),
    source: :borrowed_from(1),
    collects: [[13, 14], [14, 16]],
  }
}

test "a borrowed view names its lender, and who took it when" {
  expect describe(chapter, 90, :returned(sample_glance()))
    == [
      "    90  Reader 1 gets the view asked for at step 10",
      "          Aki at update 13: penciled 5-6; inked 4; handed on 2-3; received 9; toned 7-8",
      "          Ben at update 15: inked 10-12; received 1",
      "          Collected (13 14) (14 16).",
      "          Ben went from update 14 to 16, so this view is borrowed from update 16.",
      "          Aki took it in steps 20-40, within this request. The desks stood this way at step 30.",
    ].join("\n")
}

test "crashes and restarts name the machine" {
  expect describe(chapter, 7, :crashed(:node(0))) == "     7  Node 1 crashes"
  expect describe(chapter, 1234567, :restarted(:desk(1))) == "1234567  Ben's desk restarts"
}

test "a large studio numbers the assistants that it has no names for" {
  large = Chapter { pages: 1, assistants: 9 }
  expect [7, 8, 9].map(desk => desk_name(large, desk)) == ["Hana", "Assistant 9", "Reader 1"]
  expect page_list(large, 8, Progress {}) == "no pages"
}

test "the heading and the summary put each number in its place" {
  expect heading(Settings { chapter, readers: 3, nodes: 4, seed: -5 })
    == "12 pages, 2 assistants, 3 readers, 4 nodes, seed -5"
  summary = Summary {
    ending: :no_majority,
    steps: 1,
    messages: 2,
    updates: 3,
    crashes: 4,
    views: 5,
    borrowed_views: 6,
    most_collects: 7,
  }

  expect closing(summary).lines() == [
    "Work has stopped, because no majority of the nodes is left. Every view passed the audit.",
    "Views: 5. Borrowed: 6. Most collects for one view: 7.",
    "Updates: 3. Crashes: 4. Messages: 2. Steps: 1.",
  ]
}

test "each batch is toned by the next assistant, and the last by the first" {
  three = Chapter { pages: 3, assistants: 3 }
  done = Progress { inked: 1, handed_on: 1, struck_off: 1, received: 1, toned: 1 }
  expect [0, 1, 2].map(assistant => page_list(three, assistant, done))
    == ["toned 3", "toned 1", "toned 2"]
}
