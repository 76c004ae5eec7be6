// Records for tests that need no real updates.
import ./pages { Progress }
import ./records { Entry, Record, View }

// The record of an assistant who has inked one page with each update. Its view can be told from any
// other record's by who took it and when.
pub fn record_of(owner: Size, version: Size) -> Record {
  Record {
    owner: u32(owner),
    entry: Entry { version, progress: Progress { inked: version } },
    view: if version == 0 { none } else { Frozen.of(view_in(owner, version)) },
  }
}

pub fn view_in(owner: Size, version: Size) -> View {
  View { entries: [], taken_by: owner, started_at: version, instant: version, finished_at: version }
}

pub fn records_at(versions: [Size]) -> List<Record> {
  List.filled_by(versions.size, owner => record_of(owner, versions[owner]))
}
