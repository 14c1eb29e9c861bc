import widgets/dialog
import widgets/shortcuts
import widgets/tabs
import widgets/toasts
import widgets/tooltips
import ./collection
import ./commands
import ./editing
import ./navigation
import ./views/collection_menu { ReplacementDialog }
import ./views/conversions_screen { ConversionsScreen }
import ./views/file_form { FileForm }
import ./views/formats_screen { FormatsScreen }
import ./views/help { Help }
import ./views/masthead { Masthead }
import ./views/places_screen { PlacesScreen }
import ./views/plan_screen { PlanScreen }
import ./views/removal_dialog { RemovalDialog }
import ./views/requirements
import ./views/specimen
import ./views/workbench { Workbench }

// Only the officer gives anything up. Every other change has to prove to `commit` that it doesn't.
claim never uses Storage.set except [collection.save]

claim never uses collection.save except [
  collection.step_to,
  collection.step_back,
  collection.step_forward,
]

claim never uses collection.step_to except [collection.commit_decision, collection.replace_whole]
claim never uses collection.replace_whole except [collection_menu.replace_with]

claim never uses collection.commit_decision except [
  collection.commit,
  collection.change_requirements,
  plan_screen.record_as_done,
]

claim never uses collection.change_requirements except [
  requirements.Requirements,
  plan_screen.settle,
]

// No answer is acted on if another tab changed the collection while the question was open.
claim never uses dialog.confirm except [collection.confirm]
claim before editing.remove_just(_) { collection.accepts_answer returned true }
claim before editing.remove_branch(_) { collection.accepts_answer returned true }
claim before collection_menu.replace_with(_) { collection.accepts_answer returned true }

view Page() {
  var listener = shortcuts.Listener()

  <div
    class="app"
    on.keydown={
      if @listener.press(event, commands.with_keys) is some(chosen) { commands.run(chosen) }
    }
  >
    <Masthead/>
    if collection.is_unreadable {
      <p class="alert danger" role="alert">
        "The collection that was saved in this browser couldn’t be read, so this is the sample."
      </p>
    }
    if collection.is_unsaved {
      <p class="alert danger" role="alert">
        "Your latest changes couldn’t be saved in this browser. Download the collection to keep them."
      </p>
    }
    <main>
      <tabs.Panel id="screens" class="screen" key={navigation.screen}>
        match navigation.screen {
          :outline => <Workbench/>
          :plan => <PlanScreen/>
          :conversions => <ConversionsScreen/>
          :formats => <FormatsScreen/>
          :places => <PlacesScreen/>
        }
      </tabs.Panel>
    </main>
    if editing.file_form is some(draft) { <FileForm start={draft}/> }
    if editing.removal_question is some(question) { <RemovalDialog question={question}/> }
    <ReplacementDialog/>
    if commands.is_finding {
      <shortcuts.Palette
        commands={commands.files}
        on.run={commands.run(value)}
        on.close={commands.dismiss()}
      />
    }
    if commands.shows_help { <Help/> }
    <specimen.Filters/>
    <dialog.ConfirmDialog/>
    <toasts.ToastList/>
    <tooltips.Tooltips/>
  </div>
}
