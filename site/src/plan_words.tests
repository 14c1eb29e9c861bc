import ./rules/drawn
import ./rules/plan { plan_for }
import ./rules/remaking { with_job_done }

fn false_masters(survey: Survey) -> Int { survey.entries.count(it => it.is_false_master()) }

test "a job warns of a false master just when recording it would add one" (seed: u32) {
  for archive in [drawn.collection(seed), drawn.padded_collection(seed)] {
    assessment = Assessment.of(archive)
    plan = plan_for(assessment)
    for position, job in plan.jobs {
      done = with_job_done(archive, job) else panic("it fits")
      expect job_lines(assessment.survey, plan, position).count(it => it.contains("false master"))
        == false_masters(Survey.of(done)) - false_masters(assessment.survey)
    }
  }
}
