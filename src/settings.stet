// What a run is given: the studio's size, the seed and the faults.
import ./pages { Chapter, Count }

pub type Percent = Int where 0 <= it <= 100

// If every message were lost or repeated, a run would never end.
pub type MessagePercent = Int where 0 <= it <= 99

pub data Faults {
  loss: MessagePercent = 0,
  repeats: MessagePercent = 0,
  crashes: Percent = 0,  // The chance that a machine crashes just after an update starts.
  dead_nodes: Size = 0,  // How many nodes fail for good, each just after some update starts.
}

pub data Settings {
  chapter: Chapter,
  readers: Size,
  nodes: Count,
  seed: Int,
  faults: Faults = Faults {},
} where faults.dead_nodes <= nodes
