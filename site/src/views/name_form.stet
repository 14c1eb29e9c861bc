// The form that adds or renames a format or a place.
import ../rules/edition { Choice }
import ../rules/record_draft { NameDraft }
import ../words { capitalized }
import ./record_form { RecordForm }

pub view NameForm(start: NameDraft, on.saved: Choice, on.close) {
  var draft = start

  noun = @draft.named.name

  <RecordForm
    title={if @draft.opened_on is none { "Add a {noun}" } else { "Rename the {noun}" }}
    draft={edit @draft}
    on.saved={on.saved(value)}
    on.close={on.close()}
  >
    <label>
      "{capitalized(noun)}’s name" <input autofocus autocomplete="off" value={edit @draft.name}/>
    </label>
  </RecordForm>
}
