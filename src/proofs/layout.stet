// Lemmas about how belts and stations are connected.

part of layout

pub proof fn stays_wired(before: Layout, after: Layout) {
  require before.is_wired() and after.is_built_like(before)
  claim after.is_wired()

  prove every belt: BeltId {
    every id: StationId { after.lists_rightly(id, belt) }
  } by {
    stays_listed(before, after, id, belt)
  }
}

proof fn stays_listed(before: Layout, after: Layout, id: StationId, belt: BeltId) {
  require before.lists_rightly(id, belt) and after.is_built_like(before)
  claim after.lists_rightly(id, belt)

  prove after.start_of(belt) == before.start_of(belt) and after.end_of(belt) == before.end_of(belt)
  prove after.stations.has(id.key()) == before.stations.has(id.key())

  if before.stations.has(id.key()) {
    at = before.stations.position_of(id.key())
    prove after.stations.position_of(id.key()) == at
    prove after.stations.values[at].is_built_like(before.stations.values[at])
  }
}
