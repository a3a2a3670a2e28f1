// How far down the timeline each row and bar is, in pixels. A row grows when visits to its turbine
// overlap, so that no bar is ever hidden behind another.
import ../rules/farm { Turbine, transfer_minutes }
import ../rules/jobs { Visit }

pub const row_height = 33
const tier_height = 26

// A visit's tier is its place in the stack of bars on its row, counting from the top.
pub type RowLayout { tiers: List<(Visit, Int)> }

pub fn RowLayout.new(visits: [Visit]) -> RowLayout {
  var tiers = List<(Visit, Int)>()
  for visit in visits {
    var tier = 0
    while tiers.any(((other, taken)) => taken == tier and overlap(visit, other)) { tier += 1 }
    tiers.push((visit, tier))
  }

  RowLayout { tiers }
}

// Between two bars there has to be room for a pickup and a drop-off.
fn overlap(a: Visit, b: Visit) -> Bool {
  room = 2 * transfer_minutes
  a.job.turbine == b.job.turbine
    and a.hours.from < b.hours.to + room
    and b.hours.from < a.hours.to + room
}

pub fn RowLayout.height(self, turbine: Turbine) -> Int {
  here = @tiers.filter(((visit, _)) => visit.job.turbine == turbine)
  row_height + tier_height * (here.map(((_, tier)) => tier).max() else 0)
}

// The harbour has the first row, and is named by none.
pub fn RowLayout.bottom(self, row: Turbine?) -> Int {
  last = row else return row_height
  row_height + Turbine.all[..Int(last) + 1].sum(turbine => @height(turbine))
}

pub fn RowLayout.total_height(self) -> Int { @bottom(Turbine.all.last()) }

pub fn RowLayout.top_of(self, visit: Visit) -> Int {
  tier = @tiers.first_where(((other, _)) => other.id == visit.id)?.1 else 0
  @bottom(visit.job.turbine) - @height(visit.job.turbine) + tier * tier_height
}
