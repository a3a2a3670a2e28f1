// The copies of the plan that have been kept for comparison.
import json { Json }
import storage
import ../rules/comparison { KeptPlan }
import ../rules/example { example_week }
import ../rules/plan { Plan }
import ../rules/starting_over { Forfeit, forfeit_of }
import ./store

data Shelf { plans: List<KeptPlan> = [], last_number: Int = 0 }
Shelf is Json

live slot = storage.slot("kept-plans", Shelf {})

pub live plans = @slot.value.plans.map(kept => kept.caught_up_with(store.week))
pub live is_unreadable = @slot.is_unreadable
pub live has_current = has(store.week.plan)

fn has(plan: Plan) -> Bool { @plans.any(kept => kept.plan.with_jobs(plan.jobs) == plan) }

pub fn keep(plan: Plan) {
  @slot.change(shelf => {
    shelf.last_number += 1
    shelf.plans.push(KeptPlan { number: shelf.last_number, plan })
  })
}

// The plan that's left is kept too, since Undo doesn't outlast a reload.
pub fn switch_to(number: Int) {
  kept = @plans.first_where(it => it.number == number) else return
  left = copy store.week.plan
  is_switched = store.change_plan(plan => plan = kept.plan.with_jobs(plan.jobs))
  if is_switched and not has(left) { keep(left) }
}

pub fn discard(number: Int) {
  @slot.change(shelf => shelf.plans.retain(kept => kept.number != number))
}

// What starting over would take. It reads the plans afresh, in case this tab has missed one.
pub fn forfeit_now() -> Forfeit {
  @slot.read_again()
  forfeit_of(@plans, store.week.plan.jobs, example_week().plan.jobs)
}
