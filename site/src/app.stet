import widgets/tooltips
import ./state/desk
import ./views/timeline { Timeline }

view Page() {
  <main>
    <h1>{desk.day.full_date()}</h1>
    <Timeline/>
    <tooltips.Tooltips/>
  </main>
}
