type Few = Int where 1 <= it <= 5
type Readers = Int where 0 <= it <= 3

const usual = Settings {
  chapter: Chapter { pages: 6, assistants: 3 },
  readers: 2,
  nodes: 5,
  seed: 1,
}

fn events_of(settings: Settings) -> List<(Step, Event)> {
  var events = List<(Step, Event)>()
  _ = run(settings, (step, event) => events.push((step, event)))
  events
}

// The audit fails the run if any view breaks a rule.
test "every desk sees the chapter finished, and no view breaks a rule" (
  pages: Few,
  assistants: Few,
  readers: Readers,
  nodes: Few,
  seed: Int,
) {
  chapter = Chapter { pages, assistants }
  var has_seen_the_end = List.filled(assistants + readers, false)
  summary = run(Settings { chapter, readers, nodes, seed }, (_, event) => {
    if event is :returned(glance) {
      has_seen_the_end[glance.desk] =
        glance.view.entries.sum(entry => entry.progress.toned) == pages
    }
  })

  expect has_seen_the_end.all(has_seen => has_seen)
  expect summary.updates == 5 * pages
  expect summary.most_collects <= assistants + 2
}

test "the usual studio has both kinds of view" {
  summary = run(Settings { ..usual, seed: each(1..=5) }, (_, _) => {})
  expect 0 < summary.borrowed_views < summary.views
}

test "a seed repeats its run, and another seed gives another" {
  expect events_of(usual) == events_of(usual)
  expect events_of(usual) != events_of(Settings { ..usual, seed: 2 })
}
