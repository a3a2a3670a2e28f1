import widgets/toasts
import widgets/tooltips
import ./rules/farm { farm_name }
import ./views/planner { Planner }
import ./views/week_strip { WeekStrip }

view Page() {
  <div>
    <header class="masthead screen-only">
      <p class="name"><b>{farm_name}</b><span>"Offshore Crew Day Planner"</span></p>
    </header>
    <main>
      <div class="screen-only"><WeekStrip/></div>
      <Planner/>
    </main>
    <toasts.ToastList/>
    <tooltips.Tooltips/>
  </div>
}
