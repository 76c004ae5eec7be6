// Puts a run into words.
import ./desk { Desk }
import ./names { desk_name, machine_name }
import ./pages { Chapter, Pages, Progress, Stage }
import ./records { Step, versions }
import ./scan { Glance }
import ./session { Summary }
import ./settings { Settings }
import ./studio { Event, Studio }

const step_width = 6

pub fn heading(settings: Settings) -> Text {
  pages = settings.chapter.pages.with_noun("page", "pages")
  assistants = settings.chapter.assistants.with_noun("assistant", "assistants")
  readers = settings.readers.with_noun("reader", "readers")
  nodes = settings.nodes.with_noun("node", "nodes")
  "{pages}, {assistants}, {readers}, {nodes}, seed {settings.seed}"
}

// Returns none for a request, which is reported with its view.
pub fn describe(chapter: Chapter, step: Step, event: Event) -> Text? {
  lines: List<Text> = match event {
    :asked(_) => return none
    :returned(glance) => glance_lines(chapter, glance)
    :published(record) | :repeated(record) => {
      list = page_list(chapter, record.owner, record.entry.progress)
      ["{desk_name(chapter, record.owner)} starts update {record.entry.version}: {list}"]
    }
    :finished(record) => [
      "{desk_name(chapter, record.owner)} finishes update {record.entry.version}",
    ]
    :gave_up(desk, :view(requested_at)) => [
      "{desk_name(chapter, desk)} gives up the view asked for at step {requested_at}",
    ]
    :gave_up(desk, :update(version)) => ["{desk_name(chapter, desk)} gives up update {version}"]
    :crashed(machine) => ["{machine_name(chapter, machine)} crashes"]
    :restarted(machine) => ["{machine_name(chapter, machine)} restarts"]
  }

  at_step(step, lines)
}

// What `show` prints.
pub fn state(chapter: Chapter, studio: Studio) -> Text {
  var lines: List<Text> = ["The studio now"]
  for at, node in studio.nodes {
    holds = "{machine_name(chapter, :node(at))} holds {version_list(versions(node.records))}"
    lines.push(if node.is_up { "{holds}." } else { "{holds}, and is down." })
  }

  lines.push("A majority holds {version_list(studio.majority_versions())}.")
  at_step(studio.now, lines + studio.desks.filter_map(desk => desk_state(chapter, desk)))
}

// Returns none unless the desk is down or waiting.
fn desk_state(chapter: Chapter, desk: Desk) -> Text? {
  doing = match desk.task {
    :idle | :viewed(_) => return none
    :down(none) => "down"
    :down(some(record)) => "down, with update {record.entry.version} unfinished"
    :collecting(_) => "collecting, {heard_from(desk)}"
    :writing_back(_) => "writing back, {heard_from(desk)}"
    :writing(record) => "writing update {record.entry.version}, {heard_from(desk)}"
  }

  "{desk_name(chapter, desk.id)} is {doing}."
}

fn heard_from(desk: Desk) -> Text {
  var nodes = List<Text>()
  for node, has_answered in desk.answered {
    if has_answered { nodes.push("{node + 1}") }
  }

  "and has heard from {if nodes.is_empty() { "no node" } else { nodes.join(" ") }}"
}

fn version_list(updates: [Size]) -> Text { "({updates.map(version => "{version}").join(" ")})" }

fn at_step(step: Step, lines: [Text]) -> Text {
  margin = "{step}".pad_start(step_width)
  "{margin}  {lines.join("\n" + " ".repeat(margin.size + 4))}"
}

pub fn closing(summary: Summary) -> Text {
  ending = match summary.ending {
    :finished => "The chapter is finished."
    :no_majority => "Work has stopped, because no majority of the nodes is left."
    :script_over => "The script is over."
  }

  [
    "{ending} Every view passed the audit.",
    "Views: {summary.views}. Borrowed: {summary.borrowed_views}. "
      + "Most collects for one view: {summary.most_collects}.",
    "Updates: {summary.updates}. Crashes: {summary.crashes}. "
      + "Messages: {summary.messages}. Steps: {summary.steps}.",
  ].join("\n")
}

fn glance_lines(chapter: Chapter, glance: Glance) -> List<Text> {
  var lines: List<Text> = [
    "{desk_name(chapter, glance.desk)} gets the view asked for at step {glance.requested_at}",
  ]
  for assistant, entry in glance.view.entries {
    list = page_list(chapter, assistant, entry.progress)
    lines.push("{desk_name(chapter, assistant)} at update {entry.version}: {list}")
  }

  collects = glance.collects.map(found => version_list(found))
  lines.push("Collected {collects.join(" ")}.")
  lines + justification(chapter, glance)
}

fn justification(chapter: Chapter, glance: Glance) -> List<Text> {
  view = glance.view
  match glance.source {
    :matching_collects => [
      "The last two match, so the desks stood this way at step {view.instant}.",
    ]
    :borrowed_from(lender) => {
      (first, last) =
        (glance.collects[0][lender], glance.collects[glance.collects.size - 1][lender])
      taken =
        "{desk_name(chapter, view.taken_by)} took it in steps {view.started_at}-{view.finished_at}"
      [
        "{desk_name(chapter, lender)} went from update {first} to {last}, so this view is borrowed from update {last}.",
        "{taken}, within this request. The desks stood this way at step {view.instant}.",
      ]
    }
  }
}

// The pages on an assistant's list, as in "inked 2; handed on 1; toned 5-6".
fn page_list(chapter: Chapter, assistant: Size, progress: Progress) -> Text {
  piles = Stage.all.filter_map(stage => pile_text(stage, chapter.pile(assistant, progress, stage)))
  if piles.is_empty() { "no pages" } else { piles.join("; ") }
}

fn pile_text(stage: Stage, pile: Pages) -> Text? {
  (first, last) = (pile.first, pile.end - 1)
  if first > last { return none }
  if first == last { "{stage.label} {first}" } else { "{stage.label} {first}-{last}" }
}
