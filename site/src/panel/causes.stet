// The causes of one delay, set out like a bill, so that they can be seen to add up.
import ../rules/delays { Cause, Comparison, Delay }
import ../rules/links { TaskId }
import ../rules/plan { Plan }
import ../wording { quoted_name, signed }
import ./task_list { TaskList }

pub view Causes(delay: Delay, comparison: Comparison) {
  <ul class="causes">
    for cause in delay.causes key cause.reason {
      <li>
        <span>{describe(cause, comparison)}</span>
        <b class.saved={cause.days < 0}>{signed(cause.days)}</b>
      </li>
    }
    <li class="total"><span>"Working days late"</span><b>"{delay.days}"</b></li>
  </ul>
  if delay.route.size > 1 {
    <div class="route">
      <h3>"How it was passed on"</h3>
      <TaskList ids={delay.route} separator=" → "/>
    </div>
  }
}

pub fn describe(cause: Cause, comparison: Comparison) -> Text {
  plan = comparison.now.plan
  match cause.reason {
    :length(id) =>
      "{quoted_name(plan, id)} got {change_of_length(comparison.growth(id) > 0, cause.days > 0)}"
    :more_left(id) => "{quoted_name(plan, id)} got longer"
    :new_task(id) => "{quoted_name(plan, id)} was added"
    :deleted(ids) => deletion(ids, comparison.original.plan)
    :late_start(id) if plan.tasks[id].has_started() =>
      "{quoted_name(plan, id)} started later than it had to"
    :late_start(id) => "{quoted_name(plan, id)} starts later than it had to"
    :fixed_start(id) => "{quoted_name(plan, id)} has a later fixed start"
    :not_started(id) if plan.tasks[id].is_milestone() =>
      "{quoted_name(plan, id)} hasn't been reached"
    :not_started(id) => "{quoted_name(plan, id)} hasn't started"
    :milestone(id) => "{quoted_name(plan, id)} is now a milestone, at the end of its day"
    :reopened(id) => "{quoted_name(plan, id)} was reopened"
    :restarted(id) => "The actual start of {quoted_name(plan, id)} was {if plan.tasks[id].has_started() { "changed" } else { "cleared" }}"
    :did_not_wait(id) if plan.tasks[id].is_under_way() =>
      "{quoted_name(plan, id)} started without waiting"
    :did_not_wait(id) => "{quoted_name(plan, id)} was done without waiting"
    :early(id) => "{quoted_name(plan, id)} had a head start"
    :new_link(link) =>
      "{quoted_name(plan, link.to.id)} now waits for {quoted_name(plan, link.from.id)}"
    :lag(link) => "The wait after {quoted_name(plan, link.from.id)} got {if cause.days > 0 { "longer" } else { "shorter" }}"
    :changed_link(leader, follower) =>
      "The link from {quoted_name(plan, leader)} to {quoted_name(plan, follower)} was changed"
    :removed_link(leader, follower) =>
      "The link from {quoted_name(plan, leader)} to {quoted_name(plan, follower)} was removed"
    :project_start => "The project starts {if cause.days > 0 { "later" } else { "sooner" }}"
    :calendar => if cause.days > 0 { "There are more days off" } else { "There are fewer days off" }
    :days_off_during(id) =>
      "The days off during {quoted_name(plan, id)} changed after it was finished"
    :days_counted if cause.days > 0 => "There are fewer days off, so more days count as late"
    :days_counted => "There are more days off, which don't count as late"
    :alongside => "Some of it runs alongside other work"
    :slack => "Slack took up some of it"
  }
}

// A task that's pushed by its finish delays what follows its start by getting shorter.
table change_of_length(is_longer: Bool, costs_days: Bool) -> Str {
  true  | true  => "longer"
  true  | false => "longer, and so starts sooner"
  false | true  => "shorter, and so starts later"
  false | false => "shorter"
}

fn deletion(ids: [TaskId], original: Plan) -> Text {
  first = quoted_name(original, ids[0])
  match ids.size {
    1 => "{first} was deleted"
    2 => "{first} and {quoted_name(original, ids[1])} were deleted"
    else => "{first} and the {ids.size - 1} tasks after it were deleted"
  }
}
