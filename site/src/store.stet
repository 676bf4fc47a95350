// The day that's open, which is kept in the browser.
import storage
import ./rules/plan { Plan }
import ./rules/sample

live saved = storage.slot("day", sample.sample_day())

pub live day = @saved.value
pub live plan = Plan.of(@day)
