// What a scan knows about the history, and why that makes its view a true one.
part of scan

// The view is a true one, and was taken entirely during the request.
pub spec fn Glance.is_justified(self, past: History) -> Bool {
  past.is_true_view(@view)
    and @requested_at <= @view.started_at
    and @view.finished_at <= @returned_at <= past.now()
    and @collects.size <= past.most_moves() * past.assistants() + 2
    and @has_true_reason(past)
}

// The collects show what the source says that they do.
spec fn Glance.has_true_reason(self, past: History) -> Bool {
  if @collects.size < 2 { return false }
  (first, last) = (@collects[0], @collects[@collects.size - 1])
  first.size == last.size == past.assistants() and match @source {
    :matching_collects => last == @collects[@collects.size - 2]
      and last == @view.entries.map(entry => entry.version)
      and @view.taken_by == @desk
      and @view.started_at == @requested_at
      and @view.finished_at == @returned_at
    :borrowed_from(lender) => lender < past.assistants()
      and first[lender] + 2 <= last[lender] < past.published[lender].size
      and past.published[lender][last[lender]].view == @view
  }
}

// The rule for lending, where `first` is the version that the first collect found.
spec fn may_lend(first: Int, found: Record) -> Bool {
  found.entry.version >= first + 3
    or (found.entry.version == first + 2 and not found.follows_unfinished)
}

// Each collect after the first has found one more update, and nobody has made more than `most`.
pub spec fn is_advancing(collects: [List<Size>], newest: [Record], most: Int) -> Bool {
  last = collects.last() else return true
  first = collects[0]
  first.size == last.size == newest.size
    and collects.size <= 1 + count_moves(first, last)
    and every assistant, record in newest {
      first[assistant] <= last[assistant] <= record.entry.version
        and last[assistant] <= first[assistant] + most
    }
}

spec fn count_moves(first: [Size], last: [Size]) -> Int {
  claim result >= 0

  if first.size == 0 or last.size != first.size { return 0 }
  end = first.size - 1
  count_moves(first[..end], last[..end]) + max(last[end] - first[end], 0)
}

// The first collect missed no update that was made by the time of the request.
spec fn Scan.is_sound(self, past: History) -> Bool {
  past.is_full_set(@newest)
    and is_advancing(@collects, @newest, past.most_moves())
    and @collects.size <= past.most_moves() * past.assistants() + 1
    and @requested_at <= @collect_started_at <= past.now()
    and (every found in @collects { found.size == past.assistants() })
    and if @collects.size == 0 {
      @collect_started_at == @requested_at
    } else {
      every assistant, version in @collects[0] {
        not past.is_made(@requested_at, assistant, version + 1)
      }
    }
}

// All that the previous collect found was made before this one started.
pub spec fn Scan.is_collecting(self, past: History) -> Bool {
  @is_sound(past)
    and (@collects.size == 0 or every assistant, version in @collects[@collects.size - 1] {
      past.is_made(@collect_started_at, assistant, version)
    })
}

// The collect has found every update that was made when it started.
pub spec fn Scan.misses_nothing(self, past: History) -> Bool {
  every assistant, record in @newest {
    not past.is_made(@collect_started_at, assistant, record.entry.version + 1)
  }
}

pub spec fn Scan.is_writing_back(self, past: History) -> Bool {
  @is_sound(past) and @collects.size > 0 and every assistant, record in @newest {
    @collects[@collects.size - 1][assistant] == record.entry.version
  }
}

spec fn Scan.can_finish(self, past: History, now: Step) -> Bool {
  past.only_advances() and past.now() == now and @is_collecting(past) and @misses_nothing(past)
}

// The update after the first collect's wasn't made at the request, but was when this view started.
proof fn lent_view_is_recent(past: History, requested_at: Int, first: Int, record: Record) {
  require past.only_advances(), past.is_true_record(record), 0 <= requested_at <= past.now()
  require not past.is_made(requested_at, record.owner, first + 1)
  require 0 <= first <= record.entry.version - 2 - Int(record.follows_unfinished)
  claim record.view is some(view) and past.is_true_view(view) and requested_at < view.started_at

  if record.view is some(view) and view.started_at <= requested_at {
    made_stays_made(
      past,
      view.started_at,
      requested_at,
      record.owner,
      record.entry.version - 1 - Int(record.follows_unfinished),
      first + 1,
    )
  }
}

proof fn a_change_is_a_new_move(first: [Size], previous: [Size], found: [Size]) {
  require first.size == previous.size == found.size
  require every at in 0..first.size { first[at] <= previous[at] <= found[at] }
  claim count_moves(first, found) >= count_moves(first, previous) + Int(found != previous)

  if first.size > 0 {
    end = first.size - 1
    a_change_is_a_new_move(first[..end], previous[..end], found[..end])
  }
}

proof fn moves_are_few(first: [Size], last: [Size], most: Int) {
  require first.size == last.size, most >= 0
  require every at in 0..first.size { last[at] <= first[at] + most }
  claim count_moves(first, last) <= most * first.size

  if first.size > 0 {
    end = first.size - 1
    moves_are_few(first[..end], last[..end], most)
  }
}
