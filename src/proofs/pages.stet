// Why counts that are in order give lists that have every page.
part of pages

// No inker has struck off a page that the toner hasn't received.
spec fn Chapter.strikes_off_safely(self, desks: [Progress]) -> Bool {
  desks.size == @assistants
    and every inker, progress in desks { progress.struck_off <= desks[@toner_for(inker)].received }
}

// No count of this assistant's is past the one that it waits for.
pub spec fn Chapter.is_in_order(self, desks: [Progress], assistant: Size, own: Progress) -> Bool {
  desks.size == @assistants
    and assistant < @assistants
    and own.handed_on <= own.inked <= @batch(assistant).count()
    and own.toned <= own.received <= desks[@inker_for(assistant)].handed_on
    and own.struck_off <= desks[@toner_for(assistant)].received
}

pub proof fn lists_are_whole(chapter: Chapter, desks: [Progress]) {
  require desks.size == chapter.assistants
  require every assistant, own in desks { chapter.is_in_order(desks, assistant, own) }
  claim chapter.lists_every_page(desks), chapter.lists_only_its_pages(desks)

  no_page_is_lost(chapter, desks)
}

proof fn no_page_is_lost(chapter: Chapter, desks: [Progress]) {
  require chapter.strikes_off_safely(desks)
  claim chapter.lists_every_page(desks)

  prove every page in 1..=chapter.pages { chapter.lists(desks, page) } by {
    page_is_listed(chapter, desks, page, 0)
  }
}

// Looks for the page's batch, from this inker's on.
proof fn page_is_listed(chapter: Chapter, desks: [Progress], page: Int, inker: Size) {
  require chapter.strikes_off_safely(desks), inker < chapter.assistants
  require chapter.batch(inker).first <= page <= chapter.pages
  claim chapter.lists(desks, page)
  decreases chapter.assistants - inker

  if page >= chapter.batch(inker).end {
    page_is_listed(chapter, desks, page, inker + 1)
  } else {
    // The page is on the inker's list, or else it was struck off, and is on the toner's.
    toner = chapter.toner_for(inker)
    prove chapter.inker_for(toner) == inker
  }
}
