// What has really happened in a studio, and what it means for a view or a record to be true to it.
// This is only for proofs, and none of it is built.
import ./node { Node }
import ./pages { Progress }
import ./records { Entry, Record, View, is_merged }

pub spec data History {
  node_count: Int,
  moments: List<List<Node>>,      // The nodes after each step, from step 0.
  published: List<List<Record>>,  // By assistant, and then by version.
  has_given_up_update: Bool = false,
}

pub spec fn History.now(self) -> Int { @moments.size - 1 }
pub spec fn History.assistants(self) -> Int { @published.size }

// How many updates an assistant can be past a scan's first collect, and still have no view to lend.
// Each can cost the scan one more collect, so all the limits on waiting come from this.
pub spec fn History.most_moves(self) -> Int {
  if @has_given_up_update { 2 } else { 1 }
}

// The version of an assistant's record that a node held after a step.
pub spec fn History.held(self, step: Int, node: Int, assistant: Int) -> Int {
  opaque
  nodes = @moments.get(step) else return 0
  holder = nodes.get(node) else return 0
  record = holder.records.get(assistant) else return 0
  record.entry.version
}

// An update is made once a majority of the nodes hold it, or a later one.
pub spec fn History.is_made(self, step: Int, assistant: Int, version: Int) -> Bool {
  opaque
  2 * range_list(0, @node_count).count(node => @held(step, node, assistant) >= version)
    > @node_count
}

// No node's record ever went back to an older version.
pub spec fn History.only_advances(self) -> Bool {
  opaque
  every later in 0..@moments.size {
    every earlier in 0..=later {
      every node in 0..@node_count {
        every assistant in 0..@assistants() {
          @held(earlier, node, assistant) <= @held(later, node, assistant)
        }
      }
    }
  }
}

pub spec fn History.was_published(self, assistant: Int, entry: Entry) -> Bool {
  0 <= assistant < @assistants()
    and entry.version < @published[assistant].size
    and @published[assistant][entry.version].entry == entry
}

pub spec fn History.starts_blank(self) -> Bool {
  every assistant, records in @published {
    @was_published(assistant, Entry { version: 0, progress: Progress {} })
      and records[0].view is none
  }
}

// The view has each assistant's last update that was made by its instant.
pub spec fn History.is_true_view(self, view: View) -> Bool {
  opaque
  view.started_at <= view.instant <= view.finished_at <= @now()
    and view.entries.size == @assistants()
    and every assistant, entry in view.entries {
      @was_published(assistant, entry)
        and @is_made(view.instant, assistant, entry.version)
        and not @is_made(view.instant, assistant, entry.version + 1)
    }
}

// The owner published this record, and only started on its view once the previous update was made,
// or else the one before that, if the record says that the previous was left unfinished.
pub spec fn History.is_true_record(self, record: Record) -> Bool {
  opaque
  @was_published(record.owner, record.entry)
    and @published[record.owner][record.entry.version].view == record.view
    and (@has_given_up_update or not record.follows_unfinished)
    and match record.view {
      none => record.entry.version == 0
      some(view) => @is_true_view(view)
        and @is_made(
          view.started_at,
          record.owner,
          record.entry.version - 1 - Int(record.follows_unfinished),
        )
        and view.entries.get(record.owner)?.version == record.entry.version - 1
    }
}

// Each assistant's updates are numbered in the order that they were published.
pub spec fn History.has_true_updates(self) -> Bool {
  opaque
  every assistant, records in @published {
    every version, record in records {
      record.owner == assistant and record.entry.version == version and @is_true_record(record)
    }
  }
}

// There's one true record for each assistant, in order.
pub spec fn History.is_full_set(self, records: [Record]) -> Bool {
  records.size == @assistants()
    and every owner, record in records { record.owner == owner and @is_true_record(record) }
}

// The node held these records, or newer ones, after that step.
pub spec fn History.holds(self, step: Int, node: Int, records: [Record]) -> Bool {
  every record in records { @held(step, node, record.owner) >= record.entry.version }
}

// These records are at least as new as the node's were after that step.
pub spec fn History.is_covered(self, step: Int, node: Int, records: [Record]) -> Bool {
  every assistant, record in records { @held(step, node, assistant) <= record.entry.version }
}

// More may have happened, but nothing that had happened has changed.
pub spec fn History.extends(self, past: History) -> Bool {
  @node_count == past.node_count
    and past.moments.is_prefix_of(@moments)
    and past.most_moves() <= @most_moves()
    and @assistants() == past.assistants()
    and every assistant, updates in past.published { updates.is_prefix_of(@published[assistant]) }
}

pub spec fn first(nodes: [Node], blank: [Record]) -> History {
  History { node_count: nodes.size, moments: [nodes], published: blank.map(record => [record]) }
}

pub spec fn History.with_moment(self, nodes: [Node]) -> History {
  History { ..self, moments: @moments + [nodes] }
}

pub spec fn History.before_now(self) -> History {
  History { ..self, moments: @moments[..max(@now(), 0)] }
}

pub spec fn History.with_update(self, record: Record) -> History {
  earlier = @published.get(record.owner) else return self
  History { ..self, published: @published.with_item_at(record.owner, earlier + [record]) }
}

pub spec fn History.with_given_up_update(self) -> History {
  History { ..self, has_given_up_update: true }
}

pub spec fn is_majority(answered: [Bool]) -> Bool {
  2 * answered.count(has_answered => has_answered) > answered.size
}

pub proof fn made_stays_made(
  past: History,
  earlier: Int,
  later: Int,
  assistant: Int,
  version: Int,
  older: Int,
) {
  require past.only_advances(), 0 <= earlier <= later <= past.now()
  require 0 <= assistant < past.assistants(), older <= version
  claim if past.is_made(earlier, assistant, version) { past.is_made(later, assistant, older) }
}

pub proof fn later_view_is_newer(past: History, later: View, earlier: View, assistant: Int) {
  require past.only_advances(), past.is_true_view(later), past.is_true_view(earlier)
  require earlier.instant <= later.instant, 0 <= assistant < past.assistants()
  claim later.entries[assistant].version >= earlier.entries[assistant].version

  (version, next) = (earlier.entries[assistant].version, later.entries[assistant].version + 1)
  if next <= version {
    made_stays_made(past, earlier.instant, later.instant, assistant, version, next)
  }
}

pub proof fn made_if_majority_holds(
  past: History,
  answered: [Bool],
  step: Int,
  assistant: Int,
  version: Int,
) {
  require answered.size == past.node_count, is_majority(answered)
  require every node in 0..answered.size {
    if answered[node] { past.held(step, node, assistant) >= version }
  }

  claim past.is_made(step, assistant, version)

  count_by_position(answered, node => past.held(step, node, assistant) >= version)
}

pub proof fn not_made_if_majority_lacks(
  past: History,
  answered: [Bool],
  step: Int,
  assistant: Int,
  version: Int,
) {
  require answered.size == past.node_count, is_majority(answered)
  require every node in 0..answered.size {
    if answered[node] { past.held(step, node, assistant) < version }
  }

  claim not past.is_made(step, assistant, version)

  // A majority that held it would have a node in common with this one.
  counts_overlap(
    range_list(0, past.node_count),
    node => past.held(step, node, assistant) < version,
    node => past.held(step, node, assistant) >= version,
  )
}

proof fn count_by_position(answered: [Bool], test: fn(Int) -> Bool) {
  require every node in 0..answered.size {
    if answered[node] { test(node) }
  }

  claim answered.count(has_answered => has_answered) <= range_list(0, answered.size).count(test)

  if answered.size > 0 { count_by_position(answered[..answered.size - 1], test) }
}

pub proof fn held_is_kept(past: History, later: History, step: Int, node: Int, assistant: Int) {
  about later.extends(past), later.held(step, node, assistant)
  claim if later.extends(past) and step <= past.now() {
    later.held(step, node, assistant) == past.held(step, node, assistant)
  }
}

pub proof fn made_is_kept(past: History, later: History, step: Int, assistant: Int, version: Int) {
  about later.extends(past), later.is_made(step, assistant, version)
  claim if later.extends(past) and step <= past.now() {
    later.is_made(step, assistant, version) == past.is_made(step, assistant, version)
  }
}

pub proof fn view_stays_true(past: History, later: History, view: View) {
  about later.extends(past), later.is_true_view(view)
  claim if later.extends(past) and past.is_true_view(view) { later.is_true_view(view) }
}

pub proof fn record_stays_true(past: History, later: History, record: Record) {
  about later.extends(past), later.is_true_record(record)
  claim if later.extends(past) and past.is_true_record(record) { later.is_true_record(record) }
}

pub proof fn merge_keeps_a_full_set(
  past: History,
  before: [Record],
  offered: [Record],
  after: [Record],
) {
  require past.is_full_set(before), is_merged(before, offered, after)
  require every record in offered { past.is_true_record(record) }
  claim past.is_full_set(after)
}

pub proof fn holds_for_good(past: History, later: History, node: Int, records: [Record]) {
  require later.extends(past), later.only_advances(), past.now() >= 0, 0 <= node < past.node_count
  require past.holds(past.now(), node, records),
    every record in records { record.owner < past.assistants() }
  claim later.holds(later.now(), node, records)
}
