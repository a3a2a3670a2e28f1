// Whether the day can be issued, and all that stands in its way.
import ../rules/wording { Problem, problems, withdrawal_text }
import ../state/desk
import ../state/selection
import ../state/store

pub view Verdict() {
  live found = problems(desk.review)

  <section class="panel" id="verdict">
    <h2>"Before it sails"</h2>
    <Approval/>
    <ul class="checks">
      <Check
        is_met={desk.review.clashes.is_empty()}
        met="No clashes"
        unmet={desk.review.clashes.size.with_noun("clash", "clashes")}
      />
      <Check
        is_met={desk.review.stranded.is_empty()}
        met="Everyone ends ashore"
        unmet="Not everyone ends ashore"
      />
    </ul>
    <Problems found={@found}/>
    if not desk.week.is_issued(desk.day) {
      <button
        class="primary"
        disabled={not desk.review.is_sound()}
        on.click={store.issue(desk.day)}
      >
        "Issue {desk.day.label()}"
      </button>
    } else if desk.screen != :sheets {
      <button on.click={desk.open_screen(:sheets)}>"See its sailing sheets"</button>
    }
  </section>
}

view Approval() {
  match desk.week.status(desk.day) {
    :draft => {}
    :issued(revision) => <p class="approval success" role="status">
      "Issued as revision {revision}."
    </p>
    :changed(revision) => <p class="approval warning" role="status">
      "Changed since revision {revision}, so it's no longer approved."
    </p>
    :withdrawn(revision, forecast) => <p class="approval danger" role="status">
      {withdrawal_text(revision, forecast)}
    </p>
  }
}

view Check(is_met: Bool, met: Str, unmet: Str) {
  <li class="status" class.success={is_met} class.danger={not is_met}>
    if is_met { {met} } else { {unmet} }
  </li>
}

pub view Problems(found: [Problem]) {
  if found.is_empty() { return }
  <div class="problems">
    for i, problem in found key i { <ProblemCard problem={problem}/> }
  </div>
}

view ProblemCard(problem: Problem) {
  <button class="plain problem" on.click={selection.show(problem.visit)}>
    <b>{problem.headline}</b>
    <span>{problem.detail}</span>
  </button>
}
