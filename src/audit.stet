// Checks each view against what really happened. The audit sees every node and every event, as no
// desk can, and shares no logic with the desks or the nodes.
import ./node { Node }
import ./pages { Chapter, Progress }
import ./records { Step, View }
import ./scan { Glance }
import ./studio { Event, Machine }

pub table Violation | message: Str {
  stale             | "it misses an update that finished before the request"
  unordered         | "it is neither older nor newer than an earlier view"
  badly_borrowed    | "it is borrowed, and isn't a lender's view from within the request"
  invented          | "it shows progress that the assistant never published"
  not_instantaneous | "the desks didn't stand that way at its instant"
  lost_page         | "it loses a page"
}

type Update {
  progress: Progress,
  view: Frozen<View>?,  // The last view that the assistant got before making it.
  made_at: Step?,       // When a majority of the nodes first had it.
}

// An update that's on its way to a majority, and the nodes that hold it, or a later one.
type Spread { owner: Size, version: Size, holders: Set<Size> = Set() }

type Requester {
  asked_at: Step = 0,
  finished_then: List<Size> = [],
  last_view: Frozen<View>? = none,
}

pub type Audit {
  chapter: Chapter,
  updates: List<List<Update>>,  // By assistant, and then by version.
  finished: List<Size>,         // Each assistant's last finished version.
  spreads: List<Spread> = [],
  requesters: List<Requester>,
  seen: List<List<Size>>,  // The versions in each distinct view so far, oldest first.
}

pub fn Audit.new(chapter: Chapter, desks: Size) -> Audit {
  blank = Update { progress: Progress {}, view: none, made_at: 0 }
  Audit {
    chapter,
    updates: List.filled_by(chapter.assistants, _ => [blank]),
    finished: List.filled(chapter.assistants, Size(0)),
    requesters: List.filled(desks, Requester {}),
    seen: [],
  }
}

// Call this after every step, with the one machine that it may have changed. It fails if the step
// returned a view that breaks a rule.
pub fn Audit.observe(edit self, now: Step, nodes: [Node], actor: Machine?, event: Event?) {
  if actor is some(:node(node)) { @note_majorities(now, nodes, node) }
  match event else return {
    :asked(desk) => @requesters[desk] = Requester { asked_at: now, finished_then: @finished }
    :published(record) => @note_update(record.owner, record.entry.progress)
    :finished(record) => @finished[record.owner] = record.entry.version
    :returned(glance) => {
      @check(glance, now)
      @requesters[glance.desk].last_view = glance.view
    }
    :repeated(_) | :gave_up(_, _) | :crashed(_) | :restarted(_) => {}
  }
}

fn Audit.note_update(edit self, owner: Size, progress: Progress) {
  @spreads.push(Spread { owner, version: @updates[owner].size })
  @updates[owner].push(Update { progress, view: @requesters[owner].last_view, made_at: none })
}

fn Audit.note_majorities(edit self, now: Step, nodes: [Node], changed: Size) {
  for edit spread in @spreads {
    if nodes[changed].records[spread.owner].entry.version >= spread.version {
      spread.holders.add(changed)
    } else {
      _ = spread.holders.swap_remove(changed)
    }

    if spread.holders.size > nodes.size / 2 { @updates[spread.owner][spread.version].made_at = now }
  }

  @spreads.retain(spread => spread.holders.size <= nodes.size / 2)
}

fn Audit.check(edit self, glance: Glance, now: Step) {
  versions = glance.view.entries.map(entry => entry.version)
  if not is_at_least(versions, @requesters[glance.desk].finished_then) { fail Violation.stale }
  if not @fits_in_order(versions) { fail Violation.unordered }
  if not @is_fairly_borrowed(glance, now) { fail Violation.badly_borrowed }
  if not @is_published(glance.view) { fail Violation.invented }
  if not @is_instantaneous(glance, now) { fail Violation.not_instantaneous }
  if @chapter.lost_page(glance.view.desks()) is not none { fail Violation.lost_page }
}

fn is_at_least(newer: [Size], older: [Size]) -> Bool {
  for assistant, version in older {
    if newer[assistant] < version { return false }
  }

  true
}

// The earlier views are in order, so a new one need only fit between two neighbors.
fn Audit.fits_in_order(edit self, versions: [Size]) -> Bool {
  at = @seen.partition_point(seen => seen.sum() <= versions.sum())
  if at < @seen.size and not is_at_least(@seen[at], versions) { return false }
  if at > 0 and not is_at_least(versions, @seen[at - 1]) { return false }
  if at == 0 or @seen[at - 1] != versions { @seen.insert(at, versions) }
  true
}

fn Audit.is_fairly_borrowed(self, glance: Glance, now: Step) -> Bool {
  :borrowed_from(lender) = glance.source else return true
  last_collect = glance.collects.last() else return false
  update = @updates[lender].get(last_collect[lender]) else return false
  update.view == glance.view
    and @requesters[glance.desk].asked_at < glance.view.started_at
    and glance.view.finished_at < now
}

fn Audit.is_published(self, view: View) -> Bool {
  for assistant, entry in view.entries {
    if @updates[assistant].get(entry.version)?.progress != entry.progress { return false }
  }

  true
}

// This also checks the times on a new view, which `is_fairly_borrowed` relies on later.
fn Audit.is_instantaneous(self, glance: Glance, now: Step) -> Bool {
  (view, asked_at) = (glance.view, @requesters[glance.desk].asked_at)
  if glance.requested_at != asked_at or glance.returned_at != now { return false }
  if glance.source is :matching_collects
      and (view.started_at, view.finished_at) != (asked_at, now) {
    return false
  }

  for assistant, entry in view.entries {
    if not @was_made(assistant, entry.version, view.instant) { return false }
    if @was_made(assistant, entry.version + 1, view.instant) { return false }
  }

  view.started_at <= view.instant <= view.finished_at
}

fn Audit.was_made(self, assistant: Size, version: Size, step: Step) -> Bool {
  update = @updates[assistant].get(version) else return false
  update.made_at is some(made_at) and made_at <= step
}
