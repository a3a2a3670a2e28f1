// That a day was issued, and whether that has been withdrawn since, and why.
import json { Json }
import ./clashes { review }
import ./plan { DayPlan }
import ./weather { Forecast }

// An approval is for a day exactly as it was issued. It lapses if the day is changed, and applies
// again if the change is undone. Once it has been withdrawn, it never applies again.
pub type Approval {
  pub readonly plan: DayPlan,
  pub readonly revision: Int,
  withdrawn_by: Text? = none,
  is_forecast_to_blame: Bool = false,
}

pub Approval is Json

pub fn Approval.new(take plan: DayPlan, revision: Int) -> Approval { Approval { plan, revision } }

pub fn Approval.is_withdrawn(self) -> Bool { @withdrawn_by is not none }

// A withdrawal is put down to a forecast, by its name, or else to today's rules. Saved weeks spell
// the rules as a forecast with the name below. One of her own could have that name too, and
// `is_forecast_to_blame` tells the two apart. Only the next two functions know this.
const current_rules = "current rules"

fn Approval.withdrawn(self, blaming: Text?) -> Approval {
  claim result.is_withdrawn() and result.blamed_forecast() == blaming

  Approval {
    ..self,
    withdrawn_by: blaming else current_rules,
    is_forecast_to_blame: blaming is not none,
  }
}

// Older pages didn't save `is_forecast_to_blame`, so any other name is a forecast's without it.
pub fn Approval.blamed_forecast(self) -> Text? {
  if @withdrawn_by == current_rules and not @is_forecast_to_blame { none } else { @withdrawn_by }
}

pub fn Approval.holds_in(self, forecast: Forecast) -> Bool {
  @is_withdrawn() or review(@plan, forecast).is_sound()
}

// What becomes of an approval when the forecast changes.
pub fn rechecked(given: Approval?, forecast: Forecast) -> Approval? {
  approval = try given
  if approval.holds_in(forecast) { approval } else { approval.withdrawn(forecast.label()) }
}

// No page has issued a day with a rough transfer, high wind or no forecast, so those mean that the
// saved forecast has changed. Anything else is put down to the rules.
pub fn reloaded(saved: Approval?, forecast: Forecast) -> Approval? {
  approval = try saved
  if approval.holds_in(forecast) { return approval }
  has_forecast_changed = review(approval.plan, forecast).clashes
    .any(clash => clash.cause is :rough_water(_, _) | :high_wind(_) | :no_forecast(_))
  approval.withdrawn(if has_forecast_changed { forecast.label() } else { none })
}

pub spec fn may_follow(earlier: Approval?, later: Approval?) -> Bool {
  was = earlier else return true
  now = later else return false
  if now.revision != was.revision { return now.revision > was.revision }
  now.plan == was.plan and (was.withdrawn_by is none or now.withdrawn_by == was.withdrawn_by)
}
