import ./assessment { Assessment }
import ./drawn
import ./fixtures {
  archive_of, corrected, damaged, made, original, shrink, small_workshop, thumbnail,
}
import ./holding { Condition }
import ./ids { Id }
import ./plan { plan_for }
import ./workshop { Standing }

test "a job of two steps leaves a working file that isn't kept" {
  gone = Holding { ..made(2, 1, shrink), condition: :not_kept }
  archive = archive_of([original(1), gone, damaged(made(3, 2, thumbnail))])
  done = with_job_done(archive, plan_for(Assessment.of(archive)).jobs[0]) else panic("it fits")
  expect done.holdings[3..] == [
    Holding { ..made(4, 1, shrink), name: "Working file for File 3", condition: :not_kept },
    Holding { ..made(5, 4, thumbnail), name: "File 3 (remade)", replaces: 3 },
  ]
}

type Tool = Id where it <= 6
data Branch { source: u8, tool: Tool, condition: Condition, is_retouched: Bool }

fn grown(branches: [Branch], standings: [Standing; 4]) -> Archive {
  var workshop = small_workshop(), files: List<Holding> = [original(1)]
  for at, standing in standings { workshop.formats[at + 1].standing = standing }
  for at, branch in branches[..min(branches.size, 8)] {
    file = Holding {
      ..made(at + 2, Int(branch.source) % (at + 1) + 1, branch.tool),
      condition: branch.condition,
    }

    files.push(if branch.is_retouched { corrected(file, :image) } else { file })
  }

  archive_of(files, workshop: workshop)
}

test "each job that's done meets its file's needs, and leaves the rest possible" (
  branches: List<Branch>,
  standings: [Standing; 4],
) {
  var archive = grown(branches, standings)
  first_plan = plan_for(Assessment.of(archive))
  for left in reverse 1..=first_plan.jobs.size {
    before = Assessment.of(archive)
    plan = plan_for(before)
    expect plan.jobs.size == left and plan.beyond_reach.size == first_plan.beyond_reach.size

    old_file = before.survey.entries[plan.jobs[0].file]
    archive = with_job_done(archive, plan.jobs[0]) else panic("it fits")
    after = Survey.of(archive)
    new_file = after.entries.first_where(it => it.holding.replaces == old_file.holding.id)
      else panic("it was added")
    expect needs_of(before.survey, old_file).are_met_by(new_file.lineage.content)
  }

  expect plan_for(Assessment.of(archive)).jobs.is_empty()
}

test "settling for the nearest route makes a file replaceable" (
  branches: List<Branch>,
  standings: [Standing; 4],
) {
  archive = grown(branches, standings)
  before = Assessment.of(archive)
  for at, file in before.survey.entries {
    :falls_short(nearest) = before.verdicts[at] else continue
    requirements = settling_for(before.survey, file, nearest.content)
    settled = with_file(archive, Holding { ..file.holding, requirements }) else panic("it fits")
    now_at = settled.position_of(file.holding.id) else panic("it's still there")
    expect Assessment.of(settled).verdicts[now_at] is :replaceable(_)
  }
}

test "the new copy takes over the old one's role and requirements" {
  var lost = Holding { ..damaged(made(2, 1, shrink)), is_master: true }
  lost.requirements.levels.color = 2
  archive = archive_of([original(1), lost])
  done = with_job_done(archive, plan_for(Assessment.of(archive)).jobs[0]) else panic("it fits")
  expect done.holdings[2].is_master and done.holdings[2].requirements == lost.requirements
}

test "settling accepts foreign retouching only if it has to, and the new copy doesn't inherit that" {
  for is_retouched in [false, true] {
    source = if is_retouched { corrected(made(2, 1, shrink), :image) } else { made(2, 1, shrink) }
    var lost = damaged(original(1))
    before = Assessment.of(archive_of([lost, source]))
    :falls_short(nearest) = before.verdicts[0] else panic("the source is too small")
    lost.requirements = settling_for(before.survey, before.survey.entries[0], nearest.content)
    expect lost.requirements.accepts_foreign_retouching == is_retouched

    archive = archive_of([lost, source])
    done = with_job_done(archive, plan_for(Assessment.of(archive)).jobs[0]) else panic("it fits")
    expect done.holdings.map(it => it.requirements.accepts_foreign_retouching)
      == [is_retouched, false, false]
  }
}

// The claims say what comes of an act that's accepted. These see that it always is.
test "any job can be recorded, and then just that file leaves the plan" (seed: u32) {
  archive = drawn.collection(seed)
  for job in plan_for(Assessment.of(archive)).jobs {
    done = with_job_done(archive, job) else panic("it fits")
    expect done.holdings.size == archive.holdings.size + job.route.steps.size
    expect in_the_plan(done)
      == in_the_plan(archive).filter(id => id != archive.holdings[job.file].id)
  }
}

fn in_the_plan(archive: Archive) -> List<Id> {
  plan = plan_for(Assessment.of(archive))
  (plan.jobs.map(job => job.file) + plan.beyond_reach).map(at => archive.holdings[at].id).sorted()
}

test "any file that has a nearest route can be settled, and then remade" (seed: u32) {
  archive = drawn.collection(seed)
  before = Assessment.of(archive)
  for at in plan_for(before).beyond_reach {
    :falls_short(nearest) = before.verdicts[at] else continue
    file = before.survey.entries[at]
    requirements = settling_for(before.survey, file, nearest.content)
    settled = with_file(archive, Holding { ..file.holding, requirements }) else panic("it fits")
    expect plan_for(Assessment.of(settled)).jobs
      .any(job => settled.holdings[job.file].id == file.holding.id)
  }
}

test "settling may make an earlier replacement good enough" {
  var lost = damaged(original(1))
  newer = Holding { ..made(2, 1, shrink), replaces: 1 }
  before = Assessment.of(archive_of([lost, newer]))
  expect before.status(0) == :beyond_reach
  :falls_short(nearest) = before.verdicts[0] else panic("the source is too small")
  lost.requirements = settling_for(before.survey, before.survey.entries[0], nearest.content)
  expect Assessment.of(archive_of([lost, newer])).status(0) == :replaced
}
