import ./samples { record_of, records_at }

type Owner = Int where 0 <= it < 3
type Version = Int where 0 <= it < 5

test "a new node has a blank record for each assistant" {
  var node = Node(2)
  expect node.answer(:collect) == :collected(records_at([0, 0]))
}

test "a node keeps each assistant's newest record, in whatever order they come" (
  batches: List<List<(Owner, Version)>>,
) {
  var node = Node(3), newest = List.filled(3, Size(0))
  for batch in batches {
    offered = batch.map(((owner, version)) => record_of(owner, version))
    expect node.answer(:store(offered)) == :stored

    for (owner, version) in batch { newest[owner] = max(newest[owner], version) }
    expect node.answer(:collect) == :collected(records_at(newest))
  }
}
