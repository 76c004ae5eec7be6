// The rules that users rely on, for any number of nodes and desks, and any schedule. Each is about
// all that a studio has ever returned.
import ./handover { keeps_to_chores }
import ./history { made_stays_made }
import ./node { Node }
import ./pages { Chapter }
import ./records { View }
import ./scan { Glance }
import ./studio { Finish, GiveUp, Studio }

spec fn is_at_least_as_new(newer: View, older: View) -> Bool {
  newer.entries.size == older.entries.size and every assistant, entry in older.entries {
    newer.entries[assistant].version >= entry.version
  }
}

// At one instant during the request, each entry was its assistant's last update to have been made.
pub proof fn a_view_is_instantaneous(studio: Studio, glance: Glance) {
  require studio.glances.has(glance)
  claim glance.requested_at <= glance.view.instant <= glance.returned_at
  claim glance.view.entries.size == studio.past.assistants()
  claim every assistant, entry in glance.view.entries {
    studio.past.published[assistant].get(entry.version)?.entry == entry
      and studio.past.is_made(glance.view.instant, assistant, entry.version)
      and not studio.past.is_made(glance.view.instant, assistant, entry.version + 1)
  }
}

// `then` is the same studio, as it was at the step when the desks "stood this way".
pub proof fn a_view_is_what_show_gave(
  studio: Studio,
  glance: Glance,
  then: Studio,
  shown: List<Size>,
) {
  require studio.glances.has(glance)
  require studio.past.extends(then.past), then.now == glance.view.instant
  require shown == then.majority_versions()
  claim glance.view.entries.map(entry => entry.version) == shown

  // Each has, for every assistant, an update that was made by then, and whose successor wasn't.
  a_view_is_instantaneous(studio, glance)
  prove shown.size == glance.view.entries.size
}

pub proof fn any_two_views_are_ordered(studio: Studio, a: Glance, b: Glance) {
  require studio.glances.has(a), studio.glances.has(b)
  claim is_at_least_as_new(a.view, b.view) or is_at_least_as_new(b.view, a.view)

  // Views are in the order of their instants.
  if a.view.instant >= b.view.instant {
    later_is_newer(studio, a, b)
  } else {
    later_is_newer(studio, b, a)
  }
}

pub proof fn a_view_includes_finished_updates(studio: Studio, finish: Finish, glance: Glance) {
  require studio.finishes.has(finish),
    studio.glances.has(glance),
    finish.step <= glance.requested_at
  claim glance.view.entries[finish.record.owner].version >= finish.record.entry.version

  has_what_was_made(studio, glance, finish.step, finish.record.owner, finish.record.entry.version)
}

// This holds of a desk's own views as well as of borrowed ones.
pub proof fn a_view_is_taken_during_its_request(studio: Studio, glance: Glance) {
  require studio.glances.has(glance)
  claim glance.requested_at
    <= glance.view.started_at
    <= glance.view.finished_at
    <= glance.returned_at
}

// Once a desk has given up, it gets no view that it asked for before then.
pub proof fn a_given_up_request_gets_no_view(studio: Studio, give_up: GiveUp, glance: Glance) {
  require studio.give_ups.has(give_up), studio.glances.has(glance), glance.desk == give_up.desk
  claim not (glance.requested_at < give_up.step < glance.returned_at)
}

// Every page of the chapter is in a pile on somebody's list, and no other page is. The simulator
// proves that its assistants keep to their chores.
pub proof fn no_view_loses_a_page(studio: Studio, chapter: Chapter, glance: Glance) {
  require studio.glances.has(glance), keeps_to_chores(chapter, studio.past.published)
  claim chapter.lists_every_page(glance.view.desks())
  claim chapter.lists_only_its_pages(glance.view.desks())

  handover.true_view_is_whole(chapter, studio.past, glance.view)
}

// The reason that's printed with a desk's own view is true: the last two collects match, they are
// the view, and this desk took it from the request to the reply.
pub proof fn matching_collects_are_the_view(studio: Studio, glance: Glance) {
  require studio.glances.has(glance), glance.source is :matching_collects
  claim glance.collects.size >= 2
  claim every found in glance.collects[glance.collects.size - 2..] {
    found == glance.view.entries.map(entry => entry.version)
  }

  claim glance.view.taken_by == glance.desk
  claim glance.view.started_at == glance.requested_at, glance.view.finished_at == glance.returned_at
}

// The reason that's printed with a borrowed view is true: the lender went up by at least two from
// the first collect to the last, and stored this view in the update that the last one found.
pub proof fn a_lender_moved_twice_and_stored_the_view(
  studio: Studio,
  glance: Glance,
  lender: Size,
) {
  require studio.glances.has(glance), glance.source == :borrowed_from(lender)
  claim glance.collects.first()?.get(lender) is some(first)
    and glance.collects.last()?.get(lender) is some(last)
    and last >= first + 2
    and studio.past.published[lender].get(last)?.view == glance.view
}

// A borrowed view names the desk that first took it, and when. That desk really returned it then.
pub proof fn a_view_was_taken_as_it_says(studio: Studio, glance: Glance) {
  require studio.glances.has(glance)
  claim any own in studio.glances {
    own.source is :matching_collects
      and own.view == glance.view
      and own.desk == glance.view.taken_by
      and own.requested_at == glance.view.started_at
      and own.returned_at == glance.view.finished_at
  }
}

// Busy assistants can only make a desk collect again so many times.
pub proof fn a_view_takes_few_collects(studio: Studio, glance: Glance) {
  require studio.glances.has(glance)

  spec assistants = glance.view.entries.size
  claim glance.collects.size <= 2 * assistants + 2
  claim studio.past.has_given_up_update or glance.collects.size <= assistants + 2
}

// A desk that's still waiting hasn't reached those limits either.
pub proof fn a_waiting_desk_has_made_few_collects(studio: Studio, id: Size) {
  require id < studio.desks.size

  spec assistants = studio.past.assistants()
  claim if studio.desks[id].task is :collecting(scan) | :writing_back(scan) {
    scan.collects.size < 2 * assistants + 2
      and (studio.past.has_given_up_update or scan.collects.size < assistants + 2)
  }
}

// A desk's wait is over by the time that it has counted this many answers. The claims on
// `Studio.step` say how that count rises.
pub proof fn a_waiting_desk_needs_few_answers(studio: Studio, id: Size) {
  require id < studio.desks.size, studio.desks[id].is_waiting()

  spec assistants = studio.past.assistants()
  spec majority = studio.nodes.size / 2 + 1
  spec answers = studio.desks[id].answers_counted()
  claim 0 <= answers < (4 * assistants + 3) * majority
  claim studio.past.has_given_up_update or answers < (2 * assistants + 3) * majority
  claim if studio.desks[id].task is :writing(_) { answers < majority }
}

// While a majority of the nodes are up, one of them has yet to answer, so no desk has to wait for a
// node that's down.
pub proof fn a_live_node_can_answer(studio: Studio, id: Size) {
  require id < studio.desks.size, 2 * studio.nodes.count(node => node.is_up) > studio.nodes.size
  claim any at, node in studio.nodes { node.is_up and not studio.desks[id].answered[at] }

  if every at, node in studio.nodes {
    if node.is_up { studio.desks[id].answered[at] }
  } {
    live_nodes_answered(studio.nodes, studio.desks[id].answered)
  }
}

proof fn later_is_newer(studio: Studio, later: Glance, earlier: Glance) {
  require studio.glances.has(later), studio.glances.has(earlier)
  require earlier.view.instant <= later.view.instant
  claim is_at_least_as_new(later.view, earlier.view)

  prove every assistant, entry in earlier.view.entries {
    later.view.entries[assistant].version >= entry.version
  } by {
    history.later_view_is_newer(studio.past, later.view, earlier.view, assistant)
  }
}

proof fn has_what_was_made(
  studio: Studio,
  glance: Glance,
  step: Int,
  assistant: Int,
  version: Int,
) {
  require studio.glances.has(glance), 0 <= step <= glance.view.instant
  require 0 <= assistant < studio.past.assistants(), studio.past.is_made(step, assistant, version)
  claim glance.view.entries[assistant].version >= version

  next = glance.view.entries[assistant].version + 1
  if next <= version {
    made_stays_made(studio.past, step, glance.view.instant, assistant, version, next)
  }
}

proof fn live_nodes_answered(nodes: [Node], answered: [Bool]) {
  require nodes.size == answered.size,
    every at, node in nodes {
      if node.is_up { answered[at] }
    }

  claim nodes.count(node => node.is_up) <= answered.count(has_answered => has_answered)

  if nodes.size > 0 {
    live_nodes_answered(nodes[..nodes.size - 1], answered[..nodes.size - 1])
  }
}
