// The links into and out of the task that's picked.
import icons { Icon }
import text_search
import widgets/combobox { Combobox }
import ../editor
import ../rules/links { End, Link, TaskId }
import ../selection
import ./task_list { TaskList }

pub view Leaders(id: TaskId) {
  live links = editor.project.plan.links.into(id)

  <section class="stack">
    <h2>"Waits for"</h2>
    <ul tabindex="-1">
      for link in @links key (link.from, link.to) { <LinkFields link={link}/> }
    </ul>
    <NewLeader id={id}/>
  </section>
}

pub view Followers(id: TaskId) {
  live followers = editor.project.plan.links.followers(id)

  if not @followers.is_empty() {
    <section id="followers" class="stack">
      <h2>"Leads to"</h2>
      <TaskList ids={@followers} separator=", "/>
    </section>
  }
}

view LinkFields(link: Link) {
  live leader = name_of(link.from.id)

  fn replace(changed: Link) -> ignorable Bool {
    editor.change(plan => {
      plan.unlink(link)
      plan.link(changed)
    })
  }

  // A link with other ends has another row, so the focus has to follow it there.
  fn change_end(side: Literal, changed: Link) {
    if replace(changed) { Window.focus(field_id(changed, side)) }
  }

  <li>
    <div class="leader">
      <button class="link" aria-label="Go to {@leader}" on.click={selection.pick(link.from.id)}>
        {@leader}
      </button>
      <button
        class="ghost icon small"
        aria-label="Unlink {@leader}"
        data-tip="Remove this link"
        on.click={editor.change(plan => plan.unlink(link))}
      >
        <Icon name={icons.x}/>
      </button>
    </div>
    <div class="sentence">
      <select
        id={field_id(link, "to")}
        aria-label="The end that waits for {@leader}"
        value={link.to.edge}
        on.change={change_end("to", Link { ..link, to: End { ..link.to, edge: value } })}
      >
        <option value="start">"Start"</option>
        <option value="finish">"Finish"</option>
      </select>
      <input
        aria-label="Working days after {@leader}"
        data-tip="Working days. Below 0, the tasks overlap."
        value={link.lag}
        on.change={replace(Link { ..link, lag: value })}
      />
      <span>
        if link.lag.abs() == 1 { "day after it" } else { "days after it" }
      </span>
      <select
        id={field_id(link, "from")}
        aria-label="The end of {@leader} to wait for"
        value={link.from.edge}
        on.change={change_end("from", Link { ..link, from: End { ..link.from, edge: value } })}
      >
        <option value="start">"starts"</option>
        <option value="finish">"finishes"</option>
      </select>
    </div>
  </li>
}

fn field_id(link: Link, side: Literal) -> HtmlName {
  "link-{link.from.id}-{link.from.edge.name}-{link.to.edge.name}-{side}"
}

view NewLeader(id: TaskId) {
  var typed = ""
  live matches = editor.project.plan.tasks.keys()
    .filter(other => other != id and text_search.contains(name_of(other), @typed))

  <Combobox
    aria-label="Add a task to wait for"
    placeholder="Add a task to wait for…"
    mode={:auto_highlight}
    no_options="No other task has that name."
    text={@typed}
    options={@matches}
    on.input={@typed = value}
    on.pick={
      @typed = ""
      editor.change(plan => plan.link(Link.finish_to_start(value, id)))
    }
  >
    view row(other) {
      {name_of(other)}
      if editor.project.plan.links.would_loop(Link.finish_to_start(other, id)) {
        <small class="muted">" (would make a loop)"</small>
      }
    }
  </Combobox>
}

fn name_of(id: TaskId) -> Text { editor.project.plan.tasks[id].name }
