// Says where the days came from that make up for part of a delay.
part of delays

// Why a walk's end is `days` nearer the project's start than it was. Any days that weren't won back
// by a cut go to `otherwise`.
fn Comparison.head_start(self, walk: Walk, days: Int, otherwise: Reason) -> List<Cause> {
  claim total(result) == -max(days, 0)

  if days <= 0 { return [] }
  cuts = @cuts_before(walk.routes, walk.planned)
  share_out(days, cuts.map(cut => (@cut_reason(cut), @days_closed(cut))), otherwise)
}

// Why a way from one point to another, which the original didn't have, can skip `days` of those
// that the original had between them.
fn Comparison.shortcut(self, routes: Routes, from: Point, to: Point, days: Int) -> List<Cause> {
  claim total(result) == -max(days, 0)

  if days <= 0 { return [] }
  (slack, cuts) = @skipped(routes, from, to)
  offers = cuts.map(cut => (@cut_reason(cut), @days_freed(cut, from, to) else days))
  share_out(days, [(Reason.slack, slack)] + offers, :alongside)
}

// The slack that the original had between two points, and the cuts there, from the last.
fn Comparison.skipped(self, routes: Routes, from: Point, to: Point) -> (Int, List<Cut>) {
  if from == to { return (0, []) }  // A new task overlaps its follower.
  if (routes.tightest_lost(from, to) else routes.tightest(from, to)) is some(route) {
    return (route.slack(), route.cuts(@now.plan).reversed())
  }

  // Nothing joined them, so go by what followed the first and what led to the second.
  onward = routes.tightest(from, :project_finish) else panic("every task leads to the finish")
  cuts = @cuts_before(routes, to).filter(cut => days_between(@original, from, cut.to) > 0)
  (min(onward.slack(), days_between(@original, from, to)), cuts)
}

fn Comparison.cuts_before(self, routes: Routes, point: Point) -> List<Cut> {
  route = routes.tightest(:project_start, point) else panic("the start leads to every task")
  route.cuts(@now.plan).reversed()
}

// The most days that a cut can have freed for a new way between two points. There's no limit if
// that way has taken the place of a link.
fn Comparison.days_freed(self, cut: Cut, from: Point, to: Point) -> Int? {
  if cut.to.task() != to.task() { return @days_closed(cut) }
  match @cut_reason(cut) {
    :deleted(_) => @days_needed(cut)
    :changed_link(leader, _) if leader != from.task() => @days_closed(cut)
    else => none
  }
}

// The working days that the original needed for what has been cut.
fn Comparison.days_needed(self, cut: Cut) -> Int {
  days_between(@original, cut.from, cut.to) - cut.play
}

// How much closer the two sides of a cut are than the original would have let them be. The
// follower's own days are left out, since it's blamed for those.
fn Comparison.days_closed(self, cut: Cut) -> Int {
  closed = @days_needed(cut) - days_between(@now, cut.from, cut.to)
  id = cut.to.task() else return closed
  closed + @now.bar_start(id) - @traced_start(id, @now.plan.links.into(id))
}

fn Comparison.cut_reason(self, cut: Cut) -> Reason {
  if not cut.deleted.is_empty() { return :deleted(cut.deleted) }
  (:end(from), :end(to)) = (cut.from, cut.to) else panic("a link joins two tasks")
  is_linked = @now.plan.links.followers(from.id).has(to.id)
  if is_linked { :changed_link(from.id, to.id) } else { :removed_link(from.id, to.id) }
}

// Credits each reason in turn with up to the days that it offers, and `otherwise` with the rest.
fn share_out(days: Int, offers: [(Reason, Int)], otherwise: Reason) -> List<Cause> {
  claim total(result) == -days

  var savings = List<Cause>(), left = days
  for (reason, most) in offers {
    invariant total(savings) == left - days

    share = most.clamp(0, left)
    savings.push(Cause { reason, days: -share })
    left -= share
  }

  savings + [Cause { reason: otherwise, days: -left }]
}
