// The rules that a storage node follows. A node only answers desks, and never talks to other nodes.
import ./records { Record, blank_records, keep_newest }

pub type Request = collect | store(List<Record>)
pub type Reply = collected(List<Record>) | stored

// The records are on disk, so they outlast a crash.
pub data Node { records: List<Record>, is_up: Bool = true }

pub fn Node.new(assistants: Size) -> Node { Node { records: blank_records(assistants) } }

// A request may be late or a repeat, and does no harm then, since a record never goes back.
pub fn Node.answer(edit self, request: Request) -> Reply {
  match request {
    :collect => :collected(@records)
    :store(offered) => {
      keep_newest(edit @records, offered)
      :stored
    }
  }
}
