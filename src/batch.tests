pub fn batch_of(events: [Event]) -> Batch {
  var batch = Batch()
  for event in events { batch.add(event) }
  batch
}

test "a batch gives back its events in order, wherever its parts end" {
  count = each(0, 1, part_size - 1, part_size, part_size + 1, 2 * part_size, 2 * part_size + 1)
  added =
    List.filled_by(count, i => Event { account: "ann", time: Moment.from_seconds(i), name: "a" })
  batch = batch_of(added)
  expect List.filled_by(batch.size(), at => copy batch.event(at)) == added
}
