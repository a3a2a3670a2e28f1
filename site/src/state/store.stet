// The week, as it's saved in the browser.
import storage
import ../rules/calendar { Day }
import ../rules/example { example_week }

live slot = storage.slot("week", example_week())

pub live week = @slot.value

// Returns false if the day is refused.
pub fn issue(day: Day) -> Bool { @slot.change(saved => saved.issue(day)) }
