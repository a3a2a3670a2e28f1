import widgets/shortcuts
import widgets/toasts
import widgets/tooltips
import ./rules/farm { farm_name }
import ./state/commands
import ./views/planner { Planner }
import ./views/toolbar { Toolbar }
import ./views/week_strip { WeekStrip }

view Page() {
  var keys = shortcuts.Listener()

  <div
    on.keydown={
      if @keys.press(event, commands.available) is some(command) { commands.run(command) }
    }
  >
    <header class="masthead screen-only">
      <p class="name"><b>{farm_name}</b><span>"Offshore Crew Day Planner"</span></p>
      <Toolbar/>
    </header>
    <main>
      <div class="screen-only"><WeekStrip/></div>
      <Planner/>
    </main>
    <toasts.ToastList/>
    <tooltips.Tooltips/>
  </div>
}
