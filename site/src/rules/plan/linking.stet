// Adding and removing links.
part of plan

pub fn Plan.link(edit self, link: Link) {
  claim identical(self, Plan { ..old self, links: @links })
  claim if fails { identical(self, old self) }
  claim if succeeds { is_permutation(@links.all, old @links.all + [link]) }

  // A new link between two tasks is refused only if it would make a loop.
  claim if fails and @tasks.has(link.from.id) and @tasks.has(link.to.id) {
    (any other in @links.all { other.from == link.from and other.to == link.to })
      or any route: List<TaskId> { leads(@links.all, route, link.to.id, link.from.id) }
  }

  if not @tasks.has(link.from.id) or not @tasks.has(link.to.id) { fail Refusal.no_such_task }
  if @links.all.any(other => other.has_same_ends(link)) { fail Refusal.already_linked }
  @links.add(link)
}

pub fn Plan.unlink(edit self, link: Link) {
  claim identical(self, Plan { ..old self, links: @links })
  claim @links.all
    == (old @links.all).filter(other => other.from != link.from or other.to != link.to)

  @links.remove(link)
}
