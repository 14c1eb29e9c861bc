// The open collection, and all that follows from it.
import ./rules/assessment { Assessment }
import ./sample

pub var archive = sample.collection()
pub live assessment = Assessment.of(@archive)
pub live survey = @assessment.survey
pub live workshop = @archive.workshop
