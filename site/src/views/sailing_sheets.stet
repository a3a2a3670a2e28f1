// The open day's sailing sheets, one to a boat. Each starts a printed page.
import icons { Icon }
import ../rules/calendar { duration_text, time_text }
import ../rules/clashes { longest_time_offshore }
import ../rules/farm { Boat, farm_name, rescue_minutes }
import ../rules/sheets { Sheet, sheets_for }
import ../rules/weather { waves_text }
import ../state/desk
import ./sheet_tables { Manifest, Movements }
import ./verdict { Verdict }

pub view SailingSheets() {
  live papers = sheets_for(desk.day_plan, desk.forecast, desk.week.status(desk.day))

  <div class="with-aside">
    <section class="pile">
      <header class="title-row screen-only">
        <h1>"Sailing sheets for {desk.day.label()}"</h1>
        <button disabled={@papers.is_empty()} on.click={Window.print()}>
          <Icon name={icons.printer}/>
          if desk.week.is_issued(desk.day) { "Print the sheets" } else { "Print a draft" }
        </button>
      </header>
      if @papers.is_empty() {
        <p class="empty panel">"No boat sails on {desk.day.label()}, so there are no sheets."</p>
      }
      for sheet in @papers { <Paper sheet={sheet}/> }
    </section>
    <aside class="screen-only"><Verdict/></aside>
  </div>
}

view Paper(sheet: Sheet) {
  boat = sheet.boat

  <article class="paper {boat.name}">
    <div class="letterhead">
      <header>
        <div>
          <h2>"{farm_name} Marine Coordination · Sailing sheet"</h2>
          <h3>{boat.label}</h3>
          <p>{desk.day.full_date()}</p>
        </div>
        <Stamp/>
      </header>
    </div>
    <div class="contents">
      <dl>
        <div><dt>"Master"</dt><dd>{boat.master}</dd></div>
        <div><dt>"Call sign"</dt><dd>{boat.call_sign}</dd></div>
        if sheet.trip is some(trip) {
          <div><dt>"Sails"</dt><dd>{time_text(trip.from)}</dd></div>
          <div><dt>"Home"</dt><dd>{time_text(trip.to)}</dd></div>
        }
        <div>
          <dt>"Forecast"</dt>
          <dd>
            if desk.is_covered { {desk.forecast.label()} } else { "No forecast covers this day" }
          </dd>
        </div>
      </dl>
      if sheet.trip is none {
        <p class="stand-down">"Stay in harbour. This replaces every earlier sheet for this day."</p>
      } else {
        <section class="movements">
          <h2>"1. Movements"</h2><Movements rows={sheet.movements}/>
        </section>
        <section class="manifest">
          <h2>"2. Technicians carried"</h2><Manifest rows={sheet.passengers}/>
        </section>
        <StandingOrders boat={boat}/>
      }
      <footer>
        <span>"Marine coordinator"</span><span>"Master"</span><span>"Date and time"</span>
      </footer>
    </div>
  </article>
}

view Stamp() {
  match desk.week.status(desk.day) {
    :issued(revision) => <p class="stamp"><b>"Issued"</b>" Revision {revision}"</p>
    :withdrawn(_, _) => <p class="stamp danger"><b>"Withdrawn"</b>" Not for sailing"</p>
    :draft | :changed(_) => <p class="stamp danger"><b>"Draft"</b>" Not for sailing"</p>
  }
}

view StandingOrders(boat: Boat) {
  <section class="standing-orders">
    <h2>"3. Standing orders"</h2>
    <p class="orders">
      "Make no transfer in waves above {waves_text(boat.wave_limit)}. "
      "Stand by at each turbine until it's time to leave for the next. "
      "One boat must be within {rescue_minutes} minutes of every team aloft. "
      "Be home within {longest_time_offshore / 60} hours of sailing. "
      "Report the number aboard after each movement. The master may refuse any transfer."
    </p>
  </section>
}
