// The job, which is saved in the browser.
import storage
import ./rules/example { example }
import ./site_clock

// Until something is changed, nothing is saved, and each visit gets a fresh example.
var first_job = example(site_clock.now, site_clock.utc_offset)

live slot = storage.slot("job", @first_job, area: :unsent)

pub live job = @slot.value
