import icons { Icon }
import site
import widgets/tabs
import widgets/toasts
import widgets/tooltips
import ./state/commands
import ./state/results
import ./views/crowd_form { CrowdForm }
import ./views/figures { Figures }
import ./views/help { Help }
import ./views/holdup_map { HoldupMap }
import ./views/painter { Painter }
import ./views/plan_header { PlanHeader }
import ./views/plan_list { PlanList }
import ./views/standings { Standings }
import ./views/watch { Watch }

const config = site.Config { base: "./" }

table Mode | title: Str {
  paint    | "Paint the groups"
  watch    | "Watch it board"
}

var mode = Mode.paint

view Page() {
  <div
    class="page"
    class.loading={results.comparison.studies.is_empty()}
    on.keydown={commands.press(event)}
  >
    <header class="masthead">
      <Icon name={icons.plane_takeoff}/>
      <h1>"Boarding Group Painter"</h1>
      <p>"Paint who's called first, and see who holds everyone up."</p>
      <Help/>
    </header>
    <aside class="sidebar"><PlanList/><CrowdForm/></aside>
    <main>
      <PlanHeader/>
      <div class="overview">
        <Figures/>
        <tabs.Tabs
          id="modes"
          aria-label="Mode"
          items={Mode.all}
          selected={@mode}
          on.select={@mode = value}
        >
          view label(choice) {
            <Icon name={if choice == :paint { icons.paintbrush } else { icons.circle_play }}/>
            {choice.title}
          }
        </tabs.Tabs>
      </div>
      <tabs.Panel id="modes" class="mode">
        match @mode {
          :paint => {
            <Painter/>
            <HoldupMap/>
          }
          :watch => <Watch/>
        }
      </tabs.Panel>
      <Standings/>
    </main>
    <toasts.ToastList/>
    <tooltips.Tooltips/>
  </div>
}
