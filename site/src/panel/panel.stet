// The panel beside the chart.
import widgets/tabs
import ../selection { Topic }
import ./calendar_panel { CalendarPanel }
import ./delays_panel { DelaysPanel }
import ./task_panel { TaskPanel }

pub view Panel() {
  <aside>
    <tabs.Tabs
      id="topics"
      aria-label="Details"
      items={Topic.all}
      selected={selection.topic}
      on.select={selection.show_topic(value)}
    >
      view label(topic) { {topic.label} }
    </tabs.Tabs>
    <tabs.Panel id="topics" class="body">
      match selection.topic {
        :delays => <DelaysPanel/>
        :task => <TaskPanel/>
        :calendar => <CalendarPanel/>
      }
    </tabs.Panel>
  </aside>
}
