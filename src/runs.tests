// Whole runs, for the tests of the director and of the simulator.
import ./director
import ./records { Step }
import ./script { Script }
import ./settings { Settings }
import ./studio { Event }

// A test's script may have "; " between its lines.
pub fn script_of(settings: Settings, text: Str) -> Script {
  script.parse(settings, text.replace("; ", "\n"))
}

// A run with no script is just `play`.
pub fn events_of(settings: Settings, text: Str = "play") -> List<(Step, Event)> {
  var events = List<(Step, Event)>()
  schedule = script_of(settings, text)
  _ = director.run(settings, schedule, (_, step, event) => events.push((step, event)), _ => {})
  events
}
