// A survey together with the verdict on each of its files.
import ./archive { Archive }
import ./heirs { has_good_heir, has_surviving_heir, heir_of }
import ./ids { Id }
import ./needs { must_be_remade, survives }
import ./survey { Survey, is_survey_of }
import ./verdict { Verdict, verdicts_of }
import ./verdict_spec { avoids_the_flag, is_explained, is_right, prefers_restoring }

pub type Assessment { pub readonly survey: Survey, pub readonly verdicts: List<Verdict> }
  claim @verdicts.size == @survey.entries.size
  claim every at, verdict in @verdicts { is_right(@survey, @survey.entries[at], verdict) }
  claim every at, verdict in @verdicts { is_explained(@survey, @survey.entries[at], verdict) }
  claim every at, verdict in @verdicts { prefers_restoring(@survey, @survey.entries[at], verdict) }
  claim every at, verdict in @verdicts { avoids_the_flag(@survey, @survey.entries[at], verdict) }

pub fn Assessment.of(archive: Archive) -> Assessment {
  claim is_survey_of(archive, result.survey)

  survey = Survey.of(archive)
  Assessment { verdicts: verdicts_of(survey), survey }
}

pub table Status | label: Str {
  replaceable    | "Replaceable"
  irreplaceable  | "Irreplaceable"
  to_remake      | "To remake"
  beyond_reach   | "Can’t be remade"
  replaced       | "Replaced"
  still_needed   | "Still needed"
  not_kept       | "Not kept"
}

// What the file at this position reads, for claims that speak of many files at once.
pub spec fn Assessment.reads(self, at: Size) -> Status {
  file = @survey.entries.get(at) else return :not_kept
  is_intact = file.holding.condition == :intact
  if has_good_heir(@survey, file) {
    return if is_intact and not has_surviving_heir(@survey, file) {
      :still_needed
    } else {
      :replaced
    }
  }

  if file.holding.condition == :not_kept { return :not_kept }
  is_sound = is_intact and @survey.workshop.standing(file.lineage.content.format) == :current
  if @verdicts[at] is :replaceable(_) {
    if is_sound { :replaceable } else { :to_remake }
  } else {
    if is_sound { :irreplaceable } else { :beyond_reach }
  }
}

pub fn Assessment.status(self, at: Size) -> Status {
  require at < @verdicts.size
  claim result == @reads(at)
  claim if result is :replaceable | :to_remake { @verdicts[at] is :replaceable(_) }
  claim if result is :irreplaceable | :beyond_reach { @verdicts[at] is not :replaceable(_) }

  spec entry = @survey.entries[at]
  claim (result is :replaced | :still_needed) == has_good_heir(@survey, entry)
  claim if result is :replaced | :still_needed {
    (result == :still_needed)
      == (entry.holding.condition == :intact and not has_surviving_heir(@survey, entry))
  }

  claim (result is :to_remake | :beyond_reach) == must_be_remade(@survey, entry)
  claim if result is not :replaced | :still_needed {
    (result == :not_kept) == (entry.holding.condition == :not_kept)
  }

  file = @survey.entries[at]
  if heir_of(@survey, file) is some(heir) {
    is_needed = file.holding.condition == :intact and not survives(@survey, @survey.entries[heir])
    return if is_needed { :still_needed } else { :replaced }
  }

  if file.holding.condition == :not_kept { return :not_kept }
  status_for(must_be_remade(@survey, file), @verdicts[at] is :replaceable(_))
}

// Returns the positions of the files that have this status.
pub fn Assessment.with_status(self, status: Status) -> List<Size> {
  claim every at in 0..@verdicts.size { result.has(at) == (@status(at) == status) }

  List.filled_by(@verdicts.size, at => Size(at)).filter(at => @status(at) == status)
}

// A false master that's been replaced and isn't still needed, or that wasn't kept, no longer
// misleads anyone.
pub fn Assessment.count_false_masters(self) -> Int {
  List
    .filled_by(@verdicts.size, at => Size(at))
    .count(at => @survey.entries[at].is_false_master() and @status(at) is not :replaced | :not_kept)
}

table status_for(is_needed_now: Bool, has_route: Bool) -> Status {
  false | true  => :replaceable
  false | false => :irreplaceable
  true  | true  => :to_remake
  true  | false => :beyond_reach
}

// Assesses these works as if every conversion were available, to show what reviving one would save.
pub fn with_every_conversion(survey: Survey, works: Set<Id>) -> Assessment {
  var workshop = survey.workshop
  for _, edit conversion in workshop.conversions { conversion.is_available = true }
  files = survey.entries.filter(it => works.has(it.work)).map(it => it.holding)
  Assessment.of(Archive.of(workshop, files) else panic("a work's records fit by themselves"))
}
