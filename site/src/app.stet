import widgets/dialog
import widgets/shortcuts
import widgets/tabs
import widgets/toasts
import widgets/tooltips
import ./rules/farm { farm_name }
import ./state/commands
import ./state/desk { Screen }
import ./state/store
import ./views/crews { Crews }
import ./views/job_table { JobTable }
import ./views/log_table { LogTable }
import ./views/losses { LostGeneration }
import ./views/planner { Planner }
import ./views/sailing_sheets { SailingSheets }
import ./views/toolbar { Toolbar }
import ./views/week_strip { WeekStrip }

// Starting over can't be undone, so it never happens without a yes.
claim before store.start_over() { dialog.confirm returned true }

view Page() {
  var keys = shortcuts.Listener()

  <div
    on.keydown={
      if @keys.press(event, commands.available) is some(command) { commands.run(command) }
    }
  >
    <header class="masthead screen-only">
      <p class="name"><b>{farm_name}</b><span>"Offshore Crew Day Planner"</span></p>
      <tabs.Tabs
        id="screens"
        class="screens"
        aria-label="Screens"
        items={Screen.all}
        selected={desk.screen}
        on.select={desk.open_screen(value)}
      >
        view label(screen) { {screen.label} }
      </tabs.Tabs>
      <Toolbar/>
    </header>
    <main>
      if store.is_unreadable {
        <p class="alert warning">"The saved week couldn't be read, so this is the example."</p>
      }
      <div class="screen-only"><WeekStrip/></div>
      <tabs.Panel id="screens" class="screen">
        match desk.screen {
          :planner => <Planner/>
          :jobs => <JobTable/>
          :crews => <Crews/>
          :generation => <LostGeneration/>
          :sheets => <SailingSheets/>
          :log => <LogTable/>
        }
      </tabs.Panel>
    </main>
    <dialog.ConfirmDialog/>
    <toasts.ToastList/>
    <tooltips.Tooltips/>
  </div>
}
