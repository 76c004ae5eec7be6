// Why counts that are in order give lists that have every page.
part of pages

// No inker has struck off a page that the toner hasn't received.
spec fn Chapter.strikes_off_safely(self, desks: [Progress]) -> Bool {
  desks.size == @assistants
    and every inker, progress in desks { progress.struck_off <= desks[@toner_for(inker)].received }
}

proof fn no_page_is_lost(chapter: Chapter, desks: [Progress]) {
  require chapter.strikes_off_safely(desks)
  claim chapter.lists_every_page(desks)

  prove every page in 1..=chapter.pages { chapter.lists(desks, page) } by {
    page_is_listed(chapter, desks, page, 0)
  }
}

// Looks for the page's batch, from this inker's on.
proof fn page_is_listed(chapter: Chapter, desks: [Progress], page: Int, inker: Size) {
  require chapter.strikes_off_safely(desks), inker < chapter.assistants
  require chapter.batch(inker).first <= page <= chapter.pages
  claim chapter.lists(desks, page)
  decreases chapter.assistants - inker

  if page >= chapter.batch(inker).end {
    page_is_listed(chapter, desks, page, inker + 1)
  } else {
    toner = chapter.toner_for(inker)
    prove chapter.inker_for(toner) == inker
    prove chapter.pile(inker, desks[inker], :penciled).has(page)
      or chapter.pile(inker, desks[inker], :inked).has(page)
      or chapter.pile(inker, desks[inker], :handed_on).has(page)
      or chapter.pile(toner, desks[toner], :received).has(page)
      or chapter.pile(toner, desks[toner], :toned).has(page)
  }
}
