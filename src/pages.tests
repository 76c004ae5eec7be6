import random

type Few = Int where 1 <= it <= 9

test "the batches cover each page once, in order" (pages: Few, assistants: Few) {
  chapter = Chapter { pages, assistants }
  var covered = List<Int>()
  for inker in 0..assistants {
    batch = chapter.batch(inker)
    expect pages / assistants <= batch.count() <= pages / assistants + 1
    for page in batch.first..batch.end { covered.push(page) }
  }

  expect covered == List.filled_by(pages, at => at + 1)
}

test "chores in any order finish the chapter and lose no page" (
  pages: Few,
  assistants: Few,
  seed: u32,
) {
  chapter = Chapter { pages, assistants }
  var desks = List.filled(assistants, Progress {}), rng = random.new(seed), done = 0
  while not chapter.is_finished(desks) {
    assistant = rng.below(assistants)
    chore = rng.choice(chapter.chores(desks, assistant)) else continue
    desks[assistant] = desks[assistant].after(chore)
    done += 1
    expect chapter.lost_page(desks) is none
  }

  expect done == 5 * pages
  for assistant in 0..assistants { expect chapter.chores(desks, assistant).is_empty() }
}

test "a view that mixes two instants loses a page" {
  chapter = Chapter { pages: 1, assistants: 2 }
  inker_before = Progress { inked: 1, handed_on: 1 }
  toner_before = Progress {}
  toner_after = toner_before.after(:receive)
  inker_after = inker_before.after(:strike_off)

  expect chapter.lost_page([inker_before, toner_before]) is none
  expect chapter.lost_page([inker_after, toner_after]) is none
  expect chapter.lost_page([inker_after, toner_before]) == 1
}

test "a page is called lost just when it's the first that's in no pile" {
  chapter = Chapter { pages: 5, assistants: 2 }
  desks: List<Progress> = [
    Progress { inked: 3, handed_on: 3, struck_off: each(0..=3), received: each(0..=2) },
    Progress { inked: 2, handed_on: 2, struck_off: each(0..=2), received: each(0..=3) },
  ]
  var missing: List<Int> = [1, 2, 3, 4, 5]
  for assistant, progress in desks {
    for stage in Stage.all {
      pile = chapter.pile(assistant, progress, stage)
      missing.retain(page => page < pile.first or page >= pile.end)
    }
  }

  expect chapter.lost_page(desks) == missing.first()
}
