// The week, as it's saved in the browser.
import storage
import ../rules/example { example_week }

live slot = storage.slot("week", example_week())

pub live week = @slot.value
