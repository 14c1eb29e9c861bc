// What to remake and in which order, what's beyond saving, and what has no second chance.
import browser
import icons { Icon }
import widgets/toasts
import ../collection
import ../explain
import ../plan_words { cause, urgency_note }
import ../rules/assessment { with_every_conversion }
import ../rules/edition { Choice }
import ../rules/ids { Id }
import ../rules/remaking
import ../rules/survey { Entry }
import ../words { capitalized, file_name }
import ./badges { FileLink }
import ./choice_field { PlaceField }
import ./paged { Paged }
import ./route { Hope, Reasons, Steps, WholeRoute }

fn download() {
  Files.download(File([plan_words.as_text(collection.assessment, collection.plan)], "plan.txt"))
}

fn record_as_done(position: Size, place: Id?) {
  job = copy collection.plan.jobs.get(position) else return
  name = copy collection.survey.entries[job.file].holding.name
  if collection.commit_decision(remaking.with_job_done(collection.archive, job, place: place)) {
    toasts.show("A new copy of “{name}” is in the outline.", kind: :success)
  }
}

fn settle(at: Size) {
  some(:falls_short(nearest)) = collection.assessment.verdicts.get(at) else return
  file = copy collection.survey.entries[at]
  lowered = remaking.settling_for(collection.survey, file, nearest.content)
  collection.change_requirements(file.holding.id, it => it = copy lowered)
}

pub view PlanScreen() {
  <div class="reading-room">
    <header>
      <hgroup>
        <h2>"The plan"</h2>
        <p>"Every damaged or obsolete file, remade from the best source that survives."</p>
      </hgroup>
      <button on.click={download()}><Icon name={icons.download}/>"Download the plan"</button>
    </header>
    <div class="lists">
      <Jobs/>
      <div class="stack"><BeyondReach/><Irreplaceable/></div>
    </div>
  </div>
}

view Jobs() {
  var place: Choice? = none

  // Undo or another tab may remove the chosen place.
  task forget_a_removed_place {
    run while collection.edition.has_lost(@place)

    @place = none
  }

  <section>
    <h3>"Remake, in this order"</h3>
    if collection.plan.jobs.is_empty() {
      <p class="nothing">
        "There’s nothing to remake. Mark a file damaged or a format obsolete, and its steps will appear here."
      </p>
    } else {
      <div class="destination">
        <PlaceField label="Place for new copies" chosen={@place} on.choose={@place = value}/>
      </div>
    }
    <Paged name="jobs" count={collection.plan.jobs.size}>
      view part(from, to) {
        <ol class="jobs" tabindex="-1" start={from + 1}>
          for offset, job in collection.plan.jobs[from..to]
              key collection.survey.entries[job.file].holding.id {
            <JobCard position={from + offset} place={collection.edition.find(@place)}/>
          }
        </ol>
      }
    </Paged>
  </section>
}

view JobCard(position: Size, place: Id?) {
  job = collection.plan.jobs.get(position) else return
  file = collection.survey.entries[job.file]

  <li class="job">
    <span class="step-number">"{position + 1}"</span>
    <div class="body">
      <Heading file={file}>
        if collection.plan.waits_for(position) is some(earlier) {
          <small class="cause">"Waits for step {earlier + 1}"</small>
        } else {
          <CardButton
            label="Record as done"
            file={file}
            on.press={record_as_done(position, place)}
          />
        }
      </Heading>
      if collection.plan.waits_for(position) is some(earlier) {
        <Steps
          format={collection.plan.jobs[earlier].route.content.format}
          steps={collection.plan.own_steps(position)}
        >
          "The file from step {earlier + 1}"
        </Steps>
      } else {
        <WholeRoute route={job.route}/>
      }
      <p class="outcome">
        {explain.comparison(collection.survey, file, job.route.content)}
        if urgency_note(job.urgency) is some(note) { " " <strong>{note}</strong> }
      </p>
      if explain.false_master_warning(collection.survey, job) is some(warning) {
        <p class="false-master"><Icon name={icons.triangle_alert}/><span>{warning}</span></p>
      }
    </div>
  </li>
}

view BeyondReach() {
  if collection.plan.beyond_reach.is_empty() { return }
  <section>
    <h3>"Can’t be remade"</h3>
    <Paged name="losses" count={collection.plan.beyond_reach.size}>
      view part(from, to) { <Losses files={collection.plan.beyond_reach[from..to]}/> }
    </Paged>
  </section>
}

// `files` are positions in the survey.
view Losses(files: [Size]) {
  live works = Set.of(files.map(at => collection.survey.entries[at].work))
  live hopes = with_every_conversion(collection.survey, @works)

  <ul class="losses" tabindex="-1">
    for at in files key collection.survey.entries[at].holding.id {
      file = collection.survey.entries[at]
      <li class="body">
        <Heading file={file}>
          if collection.assessment.verdicts[at] is :falls_short(_) {
            <CardButton label="Settle for the nearest" file={file} on.press={settle(at)}/>
          }
        </Heading>
        <Reasons at={at}><Hope file={file.holding.id} hopes={@hopes}/></Reasons>
      </li>
    }
  </ul>
}

view Heading(file: Entry, children: view()) {
  <div class="heading">
    <hgroup>
      <h4><FileLink file={file}/></h4>
      <p class="cause">
        if not file.ancestors.is_empty() { "{file_name(collection.survey, file.work)} · " }
        {capitalized(cause(collection.survey, file))}
      </p>
    </hgroup>
    children()
  </div>
}

view CardButton(label: Str, file: Entry, on.press) {
  <button class="small" aria-label="{label}: {file.holding.name}" on.click={on.press()}>
    {label}
  </button>
}

view Irreplaceable() {
  files = collection.assessment.with_status(:irreplaceable).map(at => collection.survey.entries[at])

  if files.is_empty() { return }
  <section>
    <h3>"Intact, but irreplaceable"</h3>
    <p class="cause">"No route could make these again, so guard them well."</p>
    <ul class="unique">
      for file in files key file.holding.id {
        <li>
          <Icon name={icons.gem}/>
          <FileLink file={file}/>
          if not file.ancestors.is_empty() {
            <small>{file_name(collection.survey, file.work)}</small>
          }
        </li>
      }
    </ul>
  </section>
}
