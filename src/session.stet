// A studio at work on a chapter. Whoever chooses the steps, each is reported, counted and audited.
import ./audit { Audit }
import ./guarantees
import ./handover { keeps_to_chores }
import ./pages { Chapter }
import ./records { Step }
import ./settings { Settings }
import ./studio { Action, Event, Machine, Studio }

pub type Ending =
  | finished  // Every desk saw the chapter finished.
  | no_majority
  | script_over

pub data Summary {
  ending: Ending,
  steps: Size = 0,
  messages: Size = 0,
  updates: Size = 0,
  crashes: Size = 0,
  views: Size = 0,
  borrowed_views: Size = 0,
  most_collects: Size = 0,
}

pub type Session {
  pub readonly chapter: Chapter,
  pub readonly studio: Studio,
  pub readonly actor: Machine? = none,  // The one machine that the latest step may have changed.
  audit: Audit,
  counts: Summary = Summary { ending: :script_over },  // `summary` fills in the rest.
}
  claim keeps_to_chores(@chapter, @studio.past.published)

pub fn Session.new(settings: Settings) -> Session {
  chapter = settings.chapter
  studio = Studio(settings.nodes, chapter.assistants, settings.readers)
  audit = Audit(chapter, studio.desks.size)
  Session { chapter, studio, audit }
}

// An update has to be one that its assistant's view allows.
pub spec fn Session.allows(self, action: Action) -> Bool {
  :publish(desk, progress) = action else return true
  @studio.desks.get(desk)?.task is some(:viewed(view))
    and @chapter.allows(view.desks(), desk, progress)
}

// Passes any event to `on_event`, with the chapter whose pages its view is proved to list. It fails
// with a Violation just after a view that breaks a rule.
pub fn Session.step<E>(
  edit self,
  action: Action,
  on_event: fn(Chapter, Step, Event) fails E,
) -> Event? {
  proved require @allows(action)

  @actor = @studio.actor(action)
  event = @studio.step(action)
  if event is some(happened) {
    proof if happened is :returned(glance) {
      guarantees.no_view_loses_a_page(@studio, @chapter, glance)
    }

    on_event(@chapter, @studio.now, happened)
    @counts.count(happened)
  }

  @audit.observe(@studio.now, @studio.nodes, @actor, event)
  event
}

pub fn Session.summary(self, ending: Ending) -> Summary {
  Summary { ..@counts, ending, steps: @studio.now, messages: @studio.sent }
}

fn Summary.count(edit self, event: Event) {
  match event {
    :returned(glance) => {
      @views += 1
      if glance.source is :borrowed_from(_) { @borrowed_views += 1 }
      @most_collects = max(@most_collects, glance.collects.size)
    }
    :finished(_) => @updates += 1
    :crashed(_) => @crashes += 1
    :asked(_) | :published(_) | :repeated(_) | :gave_up(_, _) | :restarted(_) => {}
  }
}
