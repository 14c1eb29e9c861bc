// However the records are edited, a hand correction is required from when a file comes to carry it
// until the officer waives it.
import json
import ./archive { Archive }
import ./assessment { Assessment }
import ./content { Correction, Part }
import ./edits { new_file_id, with_conversion, with_file, without_branch }
import ./fixtures { archive_of, corrected, damaged, duplicate, made, original, read_text, shrink }
import ./holding { HandWork, Holding, by_part }
import ./ids { Id }
import ./needs { needs_of }
import ./opening { read_archive }
import ./plan { plan_for }
import ./remaking { settling_for, with_job_done }
import ./survey { Survey }

// These are positions in the outline, and there are few, so that steps often meet.
type Position = Int where 0 <= it <= 4
type Tool = Id where it == duplicate or it == shrink or it == read_text

type Change =
  | waive
  | require_all
  | settle
  | remake
  | set_hand_work(Part?)
  | toggle_hand_work(Part)
  | add_copy(Tool, Part?)
  | move_under(Position, Tool)
  | remove
  | let_duplicates_keep_text(Bool)
  | reopen

type Steps = List<(Position, Change)> where it.size <= 24

// Each correction that each file carries, and whether the officer still requires it.
type Model = Map<(Id, Correction), Bool>

fn play(steps: [(Position, Change)]) {
  var archive = archive_of([
    original(1),
    damaged(corrected(made(2, 1, duplicate), :text)),
    damaged(corrected(made(3, 2, duplicate), :image)),
    made(4, 2, shrink),
  ])

  var model = following(Model(), archive)
  for (position, change) in steps {
    archive = after(archive, position % archive.holdings.size, change, edit model) else continue
    model = following(model, archive)
    survey = Survey.of(archive)
    for file in survey.entries {
      expect needs_of(survey, file).corrections
        == file.lineage.content.corrections.filter(it => model[(file.holding.id, it)])
    }
  }
}

// Whatever a file has just come to carry is required.
fn following(model: Model, archive: Archive) -> Model {
  var next = Model()
  for file in Survey.of(archive).entries {
    for correction in file.lineage.content.corrections {
      next[(file.holding.id, correction)] = model.get((file.holding.id, correction)) else true
    }
  }

  next
}

// Makes the change as the page would, and notes in the model what the officer chose. Returns none
// if the page wouldn't offer the change, or would refuse it.
fn after(archive: Archive, at: Int, change: Change, edit model: Model) -> Archive? {
  assessment = Assessment.of(archive)
  entry = assessment.survey.entries[at]
  carried = entry.lineage.content.corrections
  next_id = new_file_id(archive) else panic("the ids are small")
  var file = copy entry.holding
  match change {
    :waive | :require_all => {
      for correction in carried { model[(file.id, correction)] = change is :require_all }
      file.requirements.waived = if change is :waive { carried } else { [] }
    }
    :settle => {
      :falls_short(nearest) = assessment.verdicts[at] else return none
      for correction in carried {
        if not nearest.content.corrections.has(correction) { model[(file.id, correction)] = false }
      }

      file.requirements = settling_for(assessment.survey, entry, nearest.content)
    }
    :remake => {
      job = copy try plan_for(assessment).jobs.first_where(it => it.file == at)
      new_id = next_id + job.route.steps.size - 1
      for correction in carried { model[(new_id, correction)] = model[(file.id, correction)] }
      return with_job_done(archive, job)
    }
    :set_hand_work(part) => file.hand_work = work_on(part)
    :toggle_hand_work(part) =>
      file.hand_work.record(part, if file.hand_work.on(part) is none { "" } else { none })
    :add_copy(tool, part) => file = Holding {
      ..made(next_id, file.id, tool),
      hand_work: work_on(part),
    }
    :move_under(position, tool) => file.origin =
      made(file.id, archive.holdings[position % archive.holdings.size].id, tool).origin
    :remove => return if at == 0 { none } else { without_branch(archive, file.id) }
    :let_duplicates_keep_text(keeps) => {
      var conversion = archive.workshop.conversions[duplicate]
      conversion.effects.text = if keeps { :keep } else { :discard }
      return with_conversion(archive, duplicate, conversion)
    }
    :reopen => return read_archive(json.encode(archive)) else panic("it reads back")
  }

  with_file(archive, file)
}

fn work_on(part: Part?) -> HandWork {
  by_part(it => if it == part { "" } else { none })
}

test "a correction is required until it's waived, whatever is edited" (steps: Steps) { play(steps) }

test "work that's taken off the record and put back is new work" {
  play([(1, :waive), (2, :waive), (1, :set_hand_work(none)), (1, :set_hand_work(:text))])
}

test "a new file that's given a removed one's id doesn't get its work waived" {
  play([
    (0, :add_copy(duplicate, :image)),
    (3, :move_under(4, shrink)),
    (4, :waive),
    (4, :move_under(0, shrink)),
    (3, :remove),
    (0, :add_copy(duplicate, :image)),
    (3, :move_under(4, shrink)),
  ])
}

test "settling waives only the corrections that the nearest route lacks" {
  play([(1, :add_copy(duplicate, none)), (2, :settle), (2, :remake)])
}

test "a remade copy keeps the waiver only for the corrections that it was made with" {
  play([(2, :add_copy(duplicate, none)), (2, :waive), (2, :remake)])
  play([(2, :waive), (2, :remake), (4, :move_under(2, duplicate))])
}

test "a second kind of hand work is required, and leaves the first one waived" {
  play([(1, :waive), (2, :waive), (1, :toggle_hand_work(:image)), (1, :toggle_hand_work(:image))])
}
