// The panels beside the board.
import widgets/tabs
import ../state/study { Topic }
import ./build_panel { BuildPanel }
import ./loops_panel { LoopsPanel }
import ./plan_panel { PlanPanel }
import ./routes_panel { RoutesPanel }

pub view Sidebar() {
  <aside>
    <tabs.Tabs
      id="topics"
      class="topics"
      aria-label="Panels"
      items={Topic.all}
      selected={study.topic}
      on.select={study.show(value)}
    >
      view label(topic) {
        {topic.label}
        if topic == :loops {
          <span class="badge" aria-hidden="true">{study.listed.size.with_commas()}</span>
        }
      }
    </tabs.Tabs>
    <tabs.Panel id="topics" class="panel" key={study.topic}>
      match study.topic {
        :build => <BuildPanel/>
        :loops => <LoopsPanel/>
        :routes => <RoutesPanel/>
        :plan => <PlanPanel/>
      }
    </tabs.Panel>
  </aside>
}
