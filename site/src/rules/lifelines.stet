// A file's lifelines are the intact files that stand between it and being lost for good. Damage
// loses it just when it takes them all, so any mishap can be judged without another search. A file
// that has none has nothing left to lose. Files are named by their positions in the survey.
import ./needs { good_heirs_of, may_be_source, must_be_remade, needs_of, survives }
import ./search { Outcome, outcomes_from }
import ./survey { Entry, Survey }

pub fn all_lifelines(survey: Survey) -> List<List<Size>> {
  outcomes = survey.entries.map(it => outcomes_from(survey.workshop, it.lineage.content))
  List.filled_by(survey.entries.size, at => lifelines_given(survey, at, outcomes))
}

// This searches just the file's own work, so the inspector can ask at every change.
pub fn lifelines_of(survey: Survey, at: Size) -> List<Size> {
  work = survey.entries[at].work
  outcomes = survey.entries.map(it => if it.work == work {
    outcomes_from(survey.workshop, it.lineage.content)
  } else {
    List<Outcome>()
  })

  lifelines_given(survey, at, outcomes)
}

pub fn are_all_struck(lifelines: [Size], struck: [Bool]) -> Bool {
  not lifelines.is_empty() and lifelines.all(at => struck[at])
}

fn lifelines_given(survey: Survey, at: Size, outcomes: [List<Outcome>]) -> List<Size> {
  file = survey.entries[at]
  is_intact = file.holding.condition == :intact
  heirs = good_heirs_of(survey, file)
  if not heirs.is_empty() {
    if not is_intact { return [] }
    var lifelines: List<Size> = [at]
    for heir in heirs {
      if survives(survey, survey.entries[heir]) { lifelines.push(heir) }
      lifelines.append(sources_for(survey, survey.entries[heir], outcomes))
    }

    return lifelines
  }

  if file.holding.condition == :not_kept { return [] }
  sources = sources_for(survey, file, outcomes)

  // A file that reads "To remake" is lost with its last source, even if it's intact itself.
  is_to_remake = must_be_remade(survey, file) and not sources.is_empty()
  if is_intact and not is_to_remake { sources + [at] } else { sources }
}

// Returns each file from which some route meets this one's needs.
fn sources_for(survey: Survey, file: Entry, outcomes: [List<Outcome>]) -> List<Size> {
  needs = needs_of(survey, file)
  var sources = List<Size>()
  for at, source in survey.entries {
    if may_be_source(survey, source, file)
        and outcomes[at].any(it => needs.are_met_by(it.content)) {
      sources.push(at)
    }
  }

  sources
}
