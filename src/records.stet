// What the nodes store, and what a reader gets back.
import ./pages { Progress }

// A position in the order of everything that happens. The rules copy steps into views, so that a
// view can be explained and checked. Nothing may be decided by one, since desks share no clock.
pub type Step = Size

// One assistant's progress after `version` updates.
pub data Entry { version: Size, progress: Progress }

// Every assistant's entry, as the desk `taken_by` found them in two matching collects.
pub data View {
  entries: List<Entry>,
  taken_by: Size,
  started_at: Step,
  instant: Step,  // This lies between the two collects.
  finished_at: Step,
}

pub fn View.desks(self) -> List<Progress> { @entries.map(entry => entry.progress) }

// Only the owner makes new versions of a record. Each carries the view that the owner got just
// before, for a reader to borrow.
pub data Record {
  owner: u32,  // Messages hold many records, and a Size would make each an eighth larger.
  entry: Entry,
  view: Frozen<View>?,
  follows_unfinished: Bool = false,  // The owner gave up the update before, and never finished it.
}

// Each assistant's record before any update.
pub fn blank_records(assistants: Size) -> List<Record> {
  List.filled_by(assistants, owner => Record {
    owner: u32(owner),
    entry: Entry { version: 0, progress: Progress {} },
    view: none,
  })
}

pub fn versions(records: [Record]) -> List<Size> { records.map(record => record.entry.version) }

// Each record in `after` is at least as new as its owner's in `before` and `offered`, and is one of
// those.
pub spec fn is_merged(before: [Record], offered: [Record], after: [Record]) -> Bool {
  after.size == before.size
    and (every record in offered {
      record.owner < after.size and after[record.owner].entry.version >= record.entry.version
    })
    and every owner, record in after {
      record.entry.version >= before[owner].entry.version
        and (record == before[owner] or (record.owner == owner and offered.has(record)))
    }
}

// Keeps the newest record of each assistant. `held` has one for each, in order.
pub fn keep_newest(edit held: List<Record>, offered: [Record]) {
  claim is_merged(old held, offered, held)

  for record in offered {
    if record.entry.version > held[record.owner].entry.version { held[record.owner] = record }
  }
}
