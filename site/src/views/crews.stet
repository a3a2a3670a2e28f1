// Who's in each team on the open day.
import extra/sortable
import ../rules/crew { Team, Technician }
import ../rules/wording { describe }
import ../state/desk
import ../state/store
import ./verdict { Problems }

// The last column is for those who stay ashore.
const columns: List<Team?> = [:alpha, :bravo, :charlie, :delta, none]

pub view Crews() {
  live lists = columns.map(team => desk.day_plan.roster.members(team))
  live board =
    sortable.board(@lists, person => person, person => person.label, on.move: move(value))

  <div class="pile">
    <header class="title-row">
      <h1>"Crews for {desk.day.label()}"</h1>
      <p>"Drag a technician to another team. Their skills go with them, for this day only."</p>
    </header>
    <div class="board">
      for index, team in columns key index {
        <section class="panel" data-team={team?.name else "ashore"}>
          <h2>{title(team)}</h2>
          if @lists[index].is_empty() {
            <p class="muted nobody">"Nobody yet. Drop someone here."</p>
          }
          <sortable.Column class="people" board={@board} index={index} label={title(team)}>
            view row(person) { <Person person={person}/> }
          </sortable.Column>
          if team is some(sailing) { <Duties team={sailing}/> }
        </section>
      }
    </div>
  </div>
}

fn title(team: Team?) -> Text { team?.label else "Staying ashore" }

fn move(made: sortable.Move<Technician>) {
  store.change_plan(plan => plan.assign(desk.day, made.id, columns[made.to.list]))
}

view Person(person: Technician) {
  <span class="person">
    <b>{person.label}</b>
    <small>{person.skills_text()}</small>
  </span>
}

view Duties(team: Team) {
  live visits =
    desk.day_plan.visits.filter(visit => visit.team == team).sorted_by(visit => visit.hours.from)
  live lacks = desk.review.clashes.filter(
    clash => clash.visit.team == team and clash.cause is :missing_skill | :short_handed
  )

  <div class="duties">
    if @visits.is_empty() { <p class="muted">"No work on this day."</p> }
    for visit in @visits {
      <p>
        {visit.job.label()}<small>"{visit.hours.span().label()} · {visit.job.skill.label}"</small>
      </p>
    }
  </div>
  <Problems found={@lacks.map(describe)}/>
}
