// Why no view loses a page, so long as each update is one that its view allows. This is only for
// proofs, and none of it is built.
import ./history { History }
import ./pages { Chapter, Progress }
import ./records { Record, View }

// Each update was allowed by the view that its assistant got just before it.
pub spec fn keeps_to_chores(chapter: Chapter, published: [List<Record>]) -> Bool {
  published.size == chapter.assistants and every records in published {
    every record in records {
      if record.view is some(view) {
        chapter.allows(view.desks(), record.owner, record.entry.progress)
      }
    }
  }
}

spec fn is_careful(chapter: Chapter, past: History) -> Bool {
  past.starts_blank()
    and past.only_advances()
    and past.has_true_updates()
    and keeps_to_chores(chapter, past.published)
}

pub proof fn true_view_is_whole(chapter: Chapter, past: History, view: View) {
  require is_careful(chapter, past), past.is_true_view(view)
  claim chapter.lists_every_page(view.desks()), chapter.lists_only_its_pages(view.desks())

  prove every assistant, own in view.desks() {
    chapter.is_in_order(view.desks(), assistant, own)
  } by {
    update_is_in_order(chapter, past, view, assistant, view.entries[assistant].version)
  }

  pages.lists_are_whole(chapter, view.desks())
}

// A view that has an update also has all that the update relied on, since the update's own view
// doesn't have it, and so is the older of the two.
proof fn update_is_in_order(
  chapter: Chapter,
  past: History,
  view: View,
  assistant: Size,
  version: Size,
) {
  require is_careful(chapter, past), past.is_true_view(view)
  require assistant < view.entries.size, version <= view.entries[assistant].version
  claim chapter.is_in_order(
    view.desks(),
    assistant,
    past.published[assistant][version].entry.progress,
  )
  decreases version

  record = past.published[assistant][version]
  prove past.is_true_record(record)
  if record.view is some(basis) {
    update_is_in_order(chapter, past, view, assistant, version - 1)
    if view.instant <= basis.instant { history.later_view_is_newer(past, basis, view, assistant) }

    // Otherwise the update's own view would already have had the update.
    prove basis.instant < view.instant
    later_view_is_further(chapter, past, view, basis, chapter.inker_for(assistant))
    later_view_is_further(chapter, past, view, basis, chapter.toner_for(assistant))
  }
}

proof fn later_view_is_further(
  chapter: Chapter,
  past: History,
  later: View,
  earlier: View,
  assistant: Size,
) {
  require is_careful(chapter, past), past.is_true_view(later), past.is_true_view(earlier)
  require earlier.instant <= later.instant, assistant < past.assistants()
  claim is_as_far(later.entries[assistant].progress, earlier.entries[assistant].progress)

  history.later_view_is_newer(past, later, earlier, assistant)
  work_is_never_undone(
    chapter,
    past,
    assistant,
    earlier.entries[assistant].version,
    later.entries[assistant].version,
  )
}

// These are the counts that another assistant waits for.
spec fn is_as_far(later: Progress, earlier: Progress) -> Bool {
  later.handed_on >= earlier.handed_on and later.received >= earlier.received
}

proof fn work_is_never_undone(
  chapter: Chapter,
  past: History,
  assistant: Size,
  earlier: Size,
  later: Size,
) {
  require is_careful(chapter, past), assistant < past.assistants()
  require earlier <= later < past.published[assistant].size
  claim is_as_far(
    past.published[assistant][later].entry.progress,
    past.published[assistant][earlier].entry.progress,
  )
  decreases later

  if earlier < later {
    prove past.is_true_record(past.published[assistant][later])
    work_is_never_undone(chapter, past, assistant, earlier, later - 1)
  }
}
