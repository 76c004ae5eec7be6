// How collects become a view. A scan collects every record again and again, until two collects in a
// row match, or some assistant has made enough updates since the first to have a view to lend.
part proofs/scan

import ./history { History, made_stays_made }
import ./records { Record, Step, View, blank_records, keep_newest, versions }

// A view, and the reason why it answers a request.
pub data Glance {
  desk: Size,
  requested_at: Step,
  returned_at: Step,
  view: Frozen<View>,
  source: Source,
  collects: List<List<Size>>,  // The versions that each collect found.
}

pub type Source = matching_collects | borrowed_from(Size)

pub data Scan {
  desk: Size,
  requested_at: Step,
  collects: List<List<Size>>,  // The versions that each finished collect found.
  collect_started_at: Step,
  newest: List<Record>,  // The newest records that any node has sent during this scan.
}

pub fn Scan.new(desk: Size, assistants: Size, now: Step) -> Scan {
  Scan {
    desk,
    requested_at: now,
    collects: [],
    collect_started_at: now,
    newest: blank_records(assistants),
  }
}

pub fn Scan.add_reply(edit self, records: [Record]) { keep_newest(edit @newest, records) }

// Call this once a majority of the nodes have replied. If it returns none, a majority has to store
// `newest` before the next collect starts. Otherwise a later reader could miss what this one saw.
pub fn Scan.finish_collect(edit self, now: Step) -> Glance? {
  claim @desk == old @desk and @requested_at == old @requested_at
  claim @collects == old @collects + [versions(@newest)]
  claim if result is some(glance) {
    glance.desk == @desk
      and glance.requested_at == @requested_at
      and glance.collects == @collects
      and glance.returned_at == now
      and match glance.source {
        :matching_collects =>
          glance.view.started_at == @requested_at and glance.view.finished_at == now
        :borrowed_from(lender) => @newest[lender].view == glance.view
      }
  }

  // Whether the scan ends, and who lends, depend only on the records that it has been sent.
  claim (result?.source == :matching_collects) == ((old @collects).last() == versions(@newest))
  claim match result?.source {
    some(:matching_collects) => true
    some(:borrowed_from(lender)) => may_lend(@collects[0][lender], @newest[lender])
      and every earlier in 0..lender { not may_lend(@collects[0][earlier], @newest[earlier]) }
    none => every assistant, record in @newest { not may_lend(@collects[0][assistant], record) }
  }

  claim every past: History {
    if (old self).can_finish(past, now) {
      match result {
        some(glance) => glance.is_justified(past)
        none => @is_writing_back(past)
      }
    }
  }

  found = versions(@newest)
  is_repeat = @collects.last() is some(previous) and previous == found
  @collects.push(found)

  if is_repeat {
    return @glance(Frozen.of(@own_view(now)), :matching_collects, now)
  }

  lender = @lender() else {
    prove every past: History {
      if (old self).can_finish(past, now) { @is_writing_back(past) }
    } by {
      // Any assistant who was further on would have had a view to lend.
      prove every assistant, record in @newest {
        record.entry.version <= @collects[0][assistant] + past.most_moves()
      }

      moves_are_few(@collects[0], versions(@newest), past.most_moves())
      if (old @collects).last() is some(previous) {
        a_change_is_a_new_move(@collects[0], previous, versions(@newest))
      }
    }

    return none
  }

  prove every past: History {
    if (old self).can_finish(past, now) {
      @newest[lender].view is some(lent) and @requested_at < lent.started_at
    }
  } by {
    lent_view_is_recent(past, @requested_at, @collects[0][lender], @newest[lender])
  }

  view = @newest[lender].view else panic("every update carries a view")
  @glance(view, :borrowed_from(lender), now)
}

pub fn Scan.start_next_collect(edit self, now: Step) { @collect_started_at = now }

// A majority held these records when the last collect started, and it found nothing newer.
fn Scan.own_view(self, now: Step) -> View {
  View {
    entries: @newest.map(record => record.entry),
    taken_by: @desk,
    started_at: @requested_at,
    instant: @collect_started_at,
    finished_at: now,
  }
}

// One new version isn't enough, since its view may be older than this request. But the first
// collect shows that this version was still unfinished at the request, so the view for the next is
// recent enough if the assistant finished it first. If they gave it up instead, that view may be
// too old as well. But it shows the given-up update as made, so the view after it will do.
fn Scan.lender(self) -> Size? {
  first = @collects[0]
  for assistant, record in @newest {
    updates_needed = if record.follows_unfinished { 3 } else { 2 }
    if record.entry.version - first[assistant] >= updates_needed { return assistant }
  }

  none
}

fn Scan.glance(self, view: Frozen<View>, source: Source, now: Step) -> Glance {
  Glance {
    desk: @desk,
    requested_at: @requested_at,
    returned_at: now,
    view,
    source,
    collects: @collects,
  }
}
