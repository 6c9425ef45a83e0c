import icons { Icon }
import site
import widgets/toasts
import widgets/tooltips
import ./state/commands
import ./views/crowd_form { CrowdForm }
import ./views/figures { Figures }
import ./views/holdup_map { HoldupMap }
import ./views/painter { Painter }
import ./views/plan_header { PlanHeader }
import ./views/plan_list { PlanList }
import ./views/standings { Standings }

const config = site.Config { base: "./" }

view Page() {
  <div class="page" on.keydown={commands.press(event)}>
    <header class="masthead">
      <Icon name={icons.plane_takeoff}/>
      <h1>"Boarding Group Painter"</h1>
      <p>"Paint who's called first, and see who holds everyone up."</p>
    </header>
    <aside class="sidebar"><PlanList/><CrowdForm/></aside>
    <main>
      <PlanHeader/>
      <Figures/>
      <Painter/>
      <HoldupMap/>
      <Standings/>
    </main>
    <toasts.ToastList/>
    <tooltips.Tooltips/>
  </div>
}
