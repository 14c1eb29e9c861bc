// Puts the work of remaking files in order.
import ./assessment { Assessment }
import ./ids { Id }
import ./needs { must_be_remade, needs_of }
import ./route { Route, works }
import ./survey { Survey }

// The most pressing comes first. An obsolete format may not be readable for long.
pub type Urgency = reads_obsolete | master | routine

// `file` is a position in the survey.
pub data Job { file: Size, route: Route, urgency: Urgency }

pub data Plan { jobs: List<Job>, beyond_reach: List<Size> }

pub fn plan_for(assessment: Assessment) -> Plan {
  claim is_complete(assessment, result, assessment.verdicts.size)
  claim every position in 1..result.jobs.size {
    Int(result.jobs[position - 1].urgency) <= Int(result.jobs[position].urgency)
  }

  claim every job in result.jobs { is_as_assessed(assessment, job) }
  claim every later, job in result.jobs {
    every earlier in result.jobs[..later] { may_go_before(assessment.survey, earlier, job) }
  }

  var plan = gather(assessment)

  // Among equals, shorter routes go first, so that a longer one can go on from where they end.
  entries = assessment.survey.entries
  plan.jobs.sort_by(
    job => (Int(job.urgency), not entries[job.file].holding.is_master, job.route.steps.size)
  )
  plan
}

// Jobs that read an obsolete format come first, and on each side of that line, masters do.
spec fn may_go_before(survey: Survey, earlier: Job, later: Job) -> Bool {
  if reads_obsolete(survey, earlier) == reads_obsolete(survey, later) {
    makes_master(survey, earlier) or not makes_master(survey, later)
  } else {
    reads_obsolete(survey, earlier)
  }
}

// The job takes its file's best route, and gives the true reason for its position.
spec fn is_as_assessed(assessment: Assessment, job: Job) -> Bool {
  survey = assessment.survey
  assessment.verdicts.get(job.file) == some(:replaceable(job.route))
    and (job.urgency == :reads_obsolete) == reads_obsolete(survey, job)
    and (job.urgency == :master) == (makes_master(survey, job) and not reads_obsolete(survey, job))
}

spec fn reads_obsolete(survey: Survey, job: Job) -> Bool {
  survey.entries.get(job.route.source) is some(source)
    and survey.workshop.formats.get(source.lineage.content.format)?.standing == :obsolete
}

spec fn makes_master(survey: Survey, job: Job) -> Bool {
  survey.entries.get(job.file) is some(file) and file.holding.is_master
}

// Among the first `count` files, each that's damaged or obsolete is listed once, and no other is.
// Every job can be done, and a file is only given up if it has no route.
spec fn is_complete(assessment: Assessment, plan: Plan, count: Int) -> Bool {
  (every at, file in assessment.survey.entries {
    plan.jobs.count(job => job.file == at) + plan.beyond_reach.count(it => it == at)
      == if at < count and must_be_remade(assessment.survey, file) { 1 } else { 0 }
  })
    and (every job in plan.jobs { can_be_done(assessment.survey, job) })
    and every at in plan.beyond_reach { assessment.verdicts.get(at) is not some(:replaceable(_)) }
}

pub spec fn can_be_done(survey: Survey, job: Job) -> Bool {
  survey.entries.get(job.file) is some(file)
    and works(survey, file, job.route)
    and needs_of(survey, file).are_met_by(job.route.content)
}

fn gather(assessment: Assessment) -> Plan {
  claim is_complete(assessment, result, assessment.verdicts.size)
  claim every job in result.jobs { is_as_assessed(assessment, job) }

  survey = assessment.survey
  var plan = Plan { jobs: [], beyond_reach: [] }
  for file, entry in survey.entries {
    invariant is_complete(assessment, plan, file)

    if not must_be_remade(survey, entry) { continue }
    if assessment.verdicts[file] is :replaceable(route) {
      plan.jobs.push(Job { file, route, urgency: urgency_of(survey, file, route) })
    } else {
      plan.beyond_reach.push(file)
    }
  }

  plan
}

pub fn urgency_of(survey: Survey, file: Size, route: Route) -> Urgency {
  format = survey.entries[route.source].lineage.content.format
  if survey.workshop.standing(format) == :obsolete { return :reads_obsolete }
  if survey.entries[file].holding.is_master { :master } else { :routine }
}

// If an earlier job does the first part of this one's route, this one starts from the file that it
// makes. Returns that job's position.
pub fn Plan.waits_for(self, position: Size) -> Int? {
  require position < @jobs.size
  claim if result is some(earlier) {
    0 <= earlier < position and continues(@jobs[position].route, @jobs[earlier].route)
  }

  @jobs[..position].find_last_where(earlier => continues(@jobs[position].route, earlier.route))
}

fn continues(route: Route, earlier: Route) -> Bool {
  claim if result {
    route.source == earlier.source
      and route.steps.starts_with(earlier.steps)
      and route.steps != earlier.steps
  }

  route.source == earlier.source
    and earlier.steps.size < route.steps.size
    and route.steps[..earlier.steps.size] == earlier.steps
}

// Returns the conversions that a job runs itself.
pub fn Plan.own_steps(self, position: Size) -> List<Id> {
  require position < @jobs.size

  // No step of the route is skipped, or run twice.
  claim if @waits_for(position) is some(earlier) {
    @jobs[earlier].route.steps + result == @jobs[position].route.steps
  } else {
    result == @jobs[position].route.steps
  }

  done = if @waits_for(position) is some(earlier) { @jobs[earlier].route.steps.size } else { 0 }
  @jobs[position].route.steps[done..].list()
}
