// What happens to the records when the officer acts on the plan.
import ./archive { Archive }
import ./consent {
  asks_as_much, has_no_idle_waiver, is_as_strict, keeps_every_record,
  one_more_file_changes_no_other,
}
import ./content { Content, Correction }
import ./descent { a_kept_line_has_the_same_steps, is_made_by }
import ./edits { new_file_id, with_file }
import ./holding { Holding, Making, Requirements }
import ./ids { Id }
import ./needs { needs_of }
import ./plan { Job }
import ./quality { Quality, by_quality }
import ./survey { Entry, Survey }

const remade_suffix = " (remade)"

// Adds the file that a job makes, which takes over the old one's role and requirements. Foreign
// retouching was only accepted for the old one, so that doesn't pass on. The files on the way are
// recorded as not kept, so that the new one's losses are traced like any other's. Only the new one
// is given the `place`.
pub fn with_job_done(archive: Archive, job: Job, place: Id? = none) -> Archive? {
  claim if result is some(done) { done == archive or has_no_idle_waiver(done) }
  claim if result is some(done) { keeps_every_record(archive, done) }
  claim if result is some(done) {
    every file in done.holdings {
      asks_as_much(archive, file) or takes_over(file, archive.holdings[job.file])
    }
  }

  claim if result is some(done) and not job.route.steps.is_empty() {
    any newer in done.holdings {
      takes_over(newer, archive.holdings[job.file])
        and is_newest(done, newer.id)
        and is_made_by(done, newer.id, archive.holdings[job.route.source].id, job.route.steps)
    }
  }

  old_file = archive.holdings[job.file]
  name = old_file.name.strip_suffix(remade_suffix) else old_file.name
  requirements = Requirements { ..old_file.requirements, accepts_foreign_retouching: false }
  var edited = archive, source = archive.holdings[job.route.source].id
  spec start = source
  for done, conversion in job.route.steps {
    invariant keeps_every_record(archive, edited)
    invariant every file in edited.holdings {
      asks_as_much(archive, file) or (done == job.route.steps.size and takes_over(file, old_file))
    }

    invariant done == 0 or is_newest(edited, source)
    invariant is_made_by(edited, source, start, job.route.steps[..done])
    invariant if 0 < done and done == job.route.steps.size {
      edited.position_of(source) is some(at) and takes_over(edited.holdings[at], old_file)
    }

    id = try new_file_id(edited)
    origin = holding.Origin.made(Making { source, conversion })
    file = if done + 1 < job.route.steps.size {
      Holding { id, name: "Working file for {name}", origin, condition: :not_kept }
    } else {
      Holding {
        id,
        name: name + remade_suffix,
        origin,
        is_master: old_file.is_master,
        requirements: copy requirements,
        replaces: old_file.id,
        place,
      }
    }

    spec before = edited
    edited = try with_file(edited, file)
    proof one_more_file_changes_no_other(archive, before, edited, id)
    proof a_kept_line_has_the_same_steps(before, edited, source, start, job.route.steps[..done])
    source = id
  }

  edited
}

pub spec fn is_newest(archive: Archive, id: Id) -> Bool {
  every file in archive.holdings { file.id <= id }
}

pub spec fn takes_over(newer: Holding, old_file: Holding) -> Bool {
  newer.replaces == old_file.id
    and newer.condition == :intact
    and newer.is_master == old_file.is_master
    and is_as_strict(newer.requirements, Requirements {
      ..old_file.requirements,
      accepts_foreign_retouching: false,
    })
}

// Lowers only those requirements that a copy with this content wouldn't meet.
pub fn settling_for(survey: Survey, file: Entry, made: Content) -> Requirements {
  spec had = file.lineage.content
  spec was = file.holding.requirements
  claim every quality: Quality {
    if made.holds.of(quality) < (was.levels.of(quality) else had.holds.of(quality)) {
      result.levels.of(quality) == made.holds.of(quality)
    } else {
      result.levels.of(quality) == was.levels.of(quality)
    }
  }

  claim every correction: Correction {
    result.waived.has(correction)
      == (was.waived.has(correction)
        or (had.corrections.has(correction) and not made.corrections.has(correction)))
  }

  claim result.accepts_foreign_retouching
    == (was.accepts_foreign_retouching or any correction in made.corrections {
      correction.part == :image and not had.corrections.has(correction)
    })

  needs = needs_of(survey, file)
  asked = file.holding.requirements
  Requirements {
    levels: by_quality(quality => if made.holds.of(quality) < needs.levels.of(quality) {
      some(made.holds.of(quality))
    } else {
      asked.levels.of(quality)
    }),
    waived: asked.waived + needs.corrections.filter(it => not made.corrections.has(it)),
    accepts_foreign_retouching: asked.accepts_foreign_retouching
      or not needs.refused_retouching(made).is_empty(),
  }
}
