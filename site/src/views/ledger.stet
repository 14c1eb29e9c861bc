// What a file holds of each quality, and where its line lost the rest.
import ../collection
import ../explain
import ../rules/content { Correction }
import ../rules/quality { Quality }
import ../rules/survey { Entry }
import ../words { capitalized, file_name, level_name, where_made }
import ./gauge { Pips }

pub view Ledger(file: Entry) {
  <dl class="ledger">
    for quality in Quality.all {
      <div data-quality={quality}>
        <dt>{quality.label}<Pips file={file} quality={quality}/></dt>
        <dd>
          <span class="holds">
            {capitalized(level_name(quality, file.lineage.content.holds.of(quality)))}
          </span>
          for at, line in explain.history(collection.survey, file.lineage, quality) key at {
            <small>{line}</small>
          }
        </dd>
      </div>
    }
    <div class="corrections">
      <dt>"By hand"</dt>
      <dd>
        for correction in file.lineage.content.corrections key (correction.file, correction.part) {
          <span class="holds">{note_of(correction)}</span>
          <small>"Made in {where_made(collection.survey, correction)}"</small>
        }
        if file.lineage.content.corrections.is_empty() {
          <span class="holds">"No corrections"</span>
        }
        for loss in file.lineage.dropped key (loss.correction.file, loss.correction.part) {
          <small>
            "Lost {explain.correction_name(collection.survey, loss.correction)} at {file_name(collection.survey, loss.at)}"
          </small>
        }
      </dd>
    </div>
  </dl>
}

fn note_of(correction: Correction) -> Text {
  note = collection.survey.note_on(correction)
  if note.is_blank() { "Corrections to the {correction.part.name}" } else { note }
}
