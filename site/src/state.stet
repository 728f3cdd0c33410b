// The class that's being worked on, which is saved in the browser.
import storage
import ./formats/sample
import ./rules/cohort { Cohort }

live saved = storage.slot("class", Cohort())

pub live cohort = @saved.value

pub fn open_sample() { @saved.set(sample.draft()) }
