// A way to make a file again, and what can be said of one such way by itself.
import ./content { Content }
import ./ids { Id }
import ./lineage { has_clean_record }
import ./lossless { loses_any }
import ./needs { is_usable }
import ./padding { saved_as }
import ./quality { reaches }
import ./search { run }
import ./survey { Entry, Survey }

// `source` is a position in the survey, and `content` is what the steps make of that file.
pub data Route { source: Size, steps: List<Id>, content: Content }

// Says whether the route is a single plain copy from an exact copy of the file.
pub fn restores(survey: Survey, file: Entry, route: Route) -> Bool {
  claim never panics

  route.steps is [step]
    and survey.entries.get(route.source) is some(source)
    and source.is_exact_copy_of(file)
    and survey.workshop.conversions.get(step) is some(used)
    and used.is_plain_copy(source.lineage.content.format)
}

// The route starts at a file that may be used, and each of its steps can be run today.
pub spec fn works(survey: Survey, file: Entry, route: Route) -> Bool {
  survey.entries.get(route.source) is some(source)
    and is_usable(survey, source, file)
    and not route.steps.is_empty()
    and run(survey.workshop, source.lineage.content, route.steps) == route.content
}

// The copy wouldn't be saved as more than it holds.
pub spec fn is_unpadded(survey: Survey, route: Route) -> Bool {
  survey.entries.get(route.source) is some(source)
    and saved_as(survey.workshop, source.lineage.looks, route.steps) == route.content.holds
}

// A master that was made by this route wouldn't be flagged.
pub spec fn makes_unflagged_master(survey: Survey, route: Route) -> Bool {
  survey.entries.get(route.source) is some(source)
    and has_clean_record(source.lineage)
    and not loses_any(survey.workshop, source.lineage.content, route.steps)
    and reaches(route.content.holds, saved_as(survey.workshop, source.lineage.looks, route.steps))
}
