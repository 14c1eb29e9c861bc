// The open collection, and all that follows from it.
import ./rules/assessment { Assessment, with_every_conversion }
import ./sample

pub var archive = sample.collection()
pub live assessment = Assessment.of(@archive)
pub live survey = @assessment.survey
pub live workshop = @archive.workshop
pub live hopes = with_every_conversion(@archive)
