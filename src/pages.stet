// The studio's work, which knows nothing of nodes or messages.
//
// Each assistant inks one batch of the chapter's pages, and hands them on to the next assistant,
// who tones them. A page stays on the inker's list until the toner has it, so at any one instant
// it's on somebody's list. But a view that mixes an old list with a new one can lose it.
part proofs/pages

pub type Count = Int where 1 <= it <= 4_294_967_295

pub data Chapter { pages: Count, assistants: Count }

// The pages from `first` up to, but not including, `end`.
pub data Pages { first: Int, end: Int }

// What one assistant has done. Pages are worked on in order, so a count says which they are.
pub data Progress {
  // These count pages of the assistant's own batch.
  inked: Size = 0,
  handed_on: Size = 0,
  struck_off: Size = 0,
  // These count pages of the previous assistant's batch.
  received: Size = 0,
  toned: Size = 0,
}

pub type Chore = ink | hand_on | receive | strike_off | tone

// An assistant's list has a pile of pages for each of these.
pub table Stage | label: Str {
  penciled      | "penciled"
  inked         | "inked"
  handed_on     | "handed on"
  received      | "received"
  toned         | "toned"
}

pub fn Pages.count(self) -> Int {
  require 1 <= @first <= @end
  claim never panics

  @end - @first
}

// These pages from position `from` up to, but not including, `to`.
fn Pages.between(self, from: Int, to: Int) -> Pages {
  Pages { first: @first + from, end: @first + to }
}

// The pages that this assistant inks. Batches differ in size by at most one page.
pub fn Chapter.batch(self, inker: Size) -> Pages {
  require inker < @assistants
  claim 1 <= result.first <= result.end <= @pages + 1

  (each, spare) = (@pages / @assistants, @pages % @assistants)
  first = 1 + inker * each + min(inker, spare)
  Pages { first, end: first + each + Int(inker < spare) }
}

pub fn Chapter.toner_for(self, inker: Size) -> Size { (inker + 1) % @assistants }
pub fn Chapter.inker_for(self, toner: Size) -> Size { (toner + @assistants - 1) % @assistants }

// The pages that an assistant's list shows at one stage. There are none if `end` isn't past
// `first`.
pub fn Chapter.pile(self, assistant: Size, progress: Progress, stage: Stage) -> Pages {
  require assistant < @assistants
  claim never panics

  (own, incoming) = (@batch(assistant), @batch(@inker_for(assistant)))
  match stage {
    :penciled => own.between(progress.inked, own.count())
    :inked => own.between(progress.handed_on, progress.inked)
    :handed_on => own.between(progress.struck_off, progress.handed_on)
    :received => incoming.between(progress.toned, progress.received)
    :toned => incoming.between(0, progress.toned)
  }
}

// Each of the chapter's pages is in a pile on somebody's list.
pub spec fn Chapter.lists_every_page(self, desks: [Progress]) -> Bool {
  desks.size == @assistants and every page in 1..=@pages { @lists(desks, page) }
}

pub spec fn Chapter.lists(self, desks: [Progress], page: Int) -> Bool {
  desks.size == @assistants and any assistant, progress in desks {
    any stage: Stage { @pile(assistant, progress, stage).has(page) }
  }
}

spec fn Pages.has(self, page: Int) -> Bool { @first <= page < @end }

// No pile has a page from outside the chapter.
pub spec fn Chapter.lists_only_its_pages(self, desks: [Progress]) -> Bool {
  desks.size == @assistants and every assistant, progress in desks {
    every stage: Stage {
      pile = @pile(assistant, progress, stage)
      1 <= pile.first <= pile.end <= @pages + 1
    }
  }
}

// An assistant who sees these desks may go on to `next`. No count goes back, and none goes past the
// one that it waits for.
pub spec fn Chapter.allows(self, desks: [Progress], assistant: Size, next: Progress) -> Bool {
  if desks.size != @assistants or assistant >= @assistants { return false }
  (own, inker, toner) =
    (desks[assistant], desks[@inker_for(assistant)], desks[@toner_for(assistant)])
  own.inked <= next.inked <= max(own.inked, @batch(assistant).count())
    and own.handed_on <= next.handed_on <= max(own.handed_on, own.inked)
    and own.received <= next.received <= max(own.received, inker.handed_on)
    and own.struck_off <= next.struck_off <= max(own.struck_off, toner.received)
    and own.toned <= next.toned <= max(own.toned, own.received)
}

// What an assistant who sees these desks may do next.
pub fn Chapter.chores(self, desks: [Progress], assistant: Size) -> List<Chore> {
  claim if desks.size == @assistants {
    every chore in result { @allows(desks, assistant, desks[assistant].after(chore)) }
  }

  own = desks[assistant]
  Chore.all.filter(chore => match chore {
    :ink => own.inked < @batch(assistant).count()
    :hand_on => own.handed_on < own.inked
    :receive => own.received < desks[@inker_for(assistant)].handed_on
    :strike_off => own.struck_off < desks[@toner_for(assistant)].received
    :tone => own.toned < own.received
  })
}

pub fn Progress.after(self, chore: Chore) -> Progress {
  match chore {
    :ink => Progress { ..self, inked: @inked + 1 }
    :hand_on => Progress { ..self, handed_on: @handed_on + 1 }
    :receive => Progress { ..self, received: @received + 1 }
    :strike_off => Progress { ..self, struck_off: @struck_off + 1 }
    :tone => Progress { ..self, toned: @toned + 1 }
  }
}

// The first page that's on nobody's list: its inker has struck it off, and its toner hasn't got it.
pub fn Chapter.lost_page(self, desks: [Progress]) -> Int? {
  claim if result is none and desks.size == @assistants { @lists_every_page(desks) } by {
    no_page_is_lost(self, desks)
  }

  for inker, progress in desks {
    received = desks[@toner_for(inker)].received
    if received < progress.struck_off { return @batch(inker).first + received }
  }

  none
}

pub fn Chapter.is_finished(self, desks: [Progress]) -> Bool {
  desks.sum(desk => desk.toned) == @pages and desks.sum(desk => desk.struck_off) == @pages
}
