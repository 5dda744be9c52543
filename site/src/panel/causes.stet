// The causes of one delay, set out like a bill, so that they can be seen to add up.
import ../editor
import ../rules/delays { Cause, Delay }
import ../rules/plan { Plan }
import ../wording { quoted_name, signed }
import ./task_list { TaskList }

pub view Causes(delay: Delay) {
  <ul class="causes">
    for cause in delay.causes key cause.reason {
      <li>
        <span>{describe(cause, editor.schedule.plan)}</span>
        <b class.saved={cause.days < 0}>{signed(cause.days)}</b>
      </li>
    }
    <li class="total"><span>"Working days late"</span><b>"{delay.days}"</b></li>
  </ul>
  if delay.route.size > 1 {
    <div class="route">
      <h3>"How it was passed on"</h3>
      <TaskList ids={delay.route} separator=" → "/>
    </div>
  }
}

pub fn describe(cause: Cause, plan: Plan) -> Text {
  longer = if cause.days > 0 { "longer" } else { "shorter" }
  match cause.reason {
    :length(id) => "{quoted_name(plan, id)} got {longer}"
    :new_task(id) => "{quoted_name(plan, id)} was added"
    :moved(id) => "{quoted_name(plan, id)} was moved later"
    :fixed_start(id) => "{quoted_name(plan, id)} has a later fixed start"
    :milestone(id) => "{quoted_name(plan, id)} is now a milestone, at the end of its day"
    :reopened(id) => "{quoted_name(plan, id)} was reopened"
    :did_not_wait(id) => "{quoted_name(plan, id)} was done without waiting"
    :early(id) => "{quoted_name(plan, id)} had a head start"
    :new_link(link) =>
      "{quoted_name(plan, link.to.id)} now waits for {quoted_name(plan, link.from.id)}"
    :lag(link) => "The wait after {quoted_name(plan, link.from.id)} got {longer}"
    :project_start => "The project starts later"
    :calendar => if cause.days > 0 { "There are more days off" } else { "There are fewer days off" }
    :slack => "Slack took up some of it"
  }
}
