// The bookkeeping for the proof that a delay's causes add up to it.
part of delays

spec fn blamed(walk: Walk) -> Int { walk.causes.values().sum() }

// The walk hasn't moved, and has blamed this many more days.
spec fn has_blamed(was: Walk, now: Walk, days: Int) -> Bool {
  now.end == was.end
    and now.position == was.position
    and now.planned == was.planned
    and blamed(now) == blamed(was) + days
}

// The days that have been blamed and those that haven't yet. No step of a walk changes this.
spec fn balance(original: Schedule, walk: Walk) -> Int {
  blamed(walk) + walk.position - place_of(original, walk.planned)
}

// The walk's task hasn't been blamed for any days of its own yet.
spec fn is_on_its_end(comparison: Comparison, walk: Walk) -> Bool {
  walk.position == place_of(comparison.now, :end(walk.end))
    and if comparison.original.rows.has(walk.end.id) { walk.planned == :end(walk.end) }
}
