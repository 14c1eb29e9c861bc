// The fields for what a new copy of a file has to have.
import ../collection
import ../explain { in_a_list }
import ../rules/content { Correction }
import ../rules/needs { needs_of }
import ../rules/quality { Quality }
import ../rules/survey { Entry }
import ../words { capitalized, level_name, where_made }

pub view Requirements(file: Entry) {
  (id, required) = (file.holding.id, file.holding.requirements)

  <div class="requirements">
    for quality in Quality.all {
      <label>
        {quality.label}
        <select
          aria-label="Required {quality.label.lower_ascii()}"
          value={required.levels.of(quality)}
          on.change={collection.change_requirements(id, it => it.levels.of(quality) = value)}
        >
          <option value="">"All that it holds"</option>
          for level in reverse 1..=quality.top {
            <option value="{level}">{capitalized(level_name(quality, level))}</option>
          }
          <option value="0">"Not needed"</option>
        </select>
      </label>
    }
  </div>
  if not file.lineage.content.corrections.is_empty() { <Corrections file={file}/> }
  <label>
    <input
      type="checkbox"
      checked={required.accepts_foreign_retouching}
      on.change={collection.change_requirements(id, it => it.accepts_foreign_retouching = checked)}
    />
    "Accept retouching that this file doesn’t have"
  </label>
}

view Corrections(file: Entry) {
  fn set_required(are_required: Bool) {
    waived: List<Correction> = if are_required { [] } else { file.lineage.content.corrections }
    collection.change_requirements(file.holding.id, it => it.waived = copy waived)
  }

  required = needs_of(collection.survey, file).corrections
  are_all_required = required.size == file.lineage.content.corrections.size
  is_mixed = not are_all_required and not required.is_empty()

  <label>
    <input
      type="checkbox"
      checked={are_all_required}
      indeterminate={is_mixed}
      on.change={set_required(checked)}
    />
    "Its hand corrections"
  </label>
  <p class="waiver">
    if is_mixed {
      names = required.map(it => where_made(collection.survey, it))
      <span>"Only some are required: those made in {in_a_list(names)}."</span>
      " "
      <button class="link" on.click={set_required(false)}>"Waive those too"</button>
    } else {
      <span>
        {if are_all_required { "All are required." } else { "None are required." }}
      </span>
    }
  </p>
}
