// The ways to take the whole collection away, and to put another in its place.
import browser
import icons { Icon }
import json
import uploads
import widgets/dialog
import widgets/menus
import widgets/toasts
import ../collection
import ../navigation
import ../rules/archive { Archive }
import ../rules/consent { has_no_idle_waiver }
import ../rules/opening { read_archive }
import ../sample

// Starting with no files is an edit of the open collection, whose other records stay.
type Replacement = no_files | another(Archive)

type Question { title: Text, asked_about: Archive, replacement: Replacement }
  claim if @replacement is :another(next) { has_no_idle_waiver(next) }

var question: Question? = none

fn download() {
  Files.download(File([json.pretty(json.encode(collection.archive))], "collection.json"))
}

action open_file(file: File) {
  queue if running

  text = await Files.read_text(file) else ""
  opened = read_archive(text) else {
    toasts.show("That isn’t a collection from this page, so nothing has changed.", kind: :error)
    return
  }

  size = opened.holdings.size.with_noun("file", "files")
  ask("Open this collection of {size}?", :another(opened))
}

fn start_empty() {
  ask("Start with no files, keeping the formats, conversions and places?", :no_files)
}

fn load_sample() { ask("Go back to the sample?", :another(sample.collection())) }

fn ask(title: Str, replacement: Replacement) {
  proved require if replacement is :another(next) { has_no_idle_waiver(next) }

  @question = Question { title, asked_about: collection.archive, replacement }
}

fn accept() {
  asked = @question.take() else return
  if collection.accepts_answer(asked.asked_about) { replace_with(asked) }
}

fn replace_with(asked: Question) {
  is_replaced = match asked.replacement {
    :no_files => collection.commit(Archive.of(collection.workshop, []))
    :another(next) => collection.replace_whole(next)
  }

  if not is_replaced { return }
  navigation.go_to(:outline)
  navigation.select(collection.archive.holdings.first()?.id)
}

// `dialog.confirm` has no room for a button that leaves the question open.
pub view ReplacementDialog() {
  asked = @question else return

  <dialog.AlertDialog
    aria-label={asked.title}
    aria-describedby="replacement-detail"
    on.close={@question = none}
  >
    <h2>{asked.title}</h2>
    <p id="replacement-detail">
      "It replaces the collection that’s here. Undo can bring that back, but not once you’ve made {collection.undo_steps} more changes, changed anything in another tab, or left the page."
    </p>
    <footer>
      <button autofocus on.click={@question = none}>"Cancel"</button>
      <button on.click={download()}>"Download it first"</button>
      <button class="danger" on.click={accept()}>"Replace"</button>
    </footer>
  </dialog.AlertDialog>
}

pub view CollectionMenu() {
  <uploads.FileButton
    class="ghost"
    aria-label="Open a collection"
    accept=".json,application/json"
    multiple={false}
    on.files={for file in value { open_file(file) }}
  >
    <Icon name={icons.folder_open}/><span class="wide-only">"Open"</span>
  </uploads.FileButton>
  <menus.Menu class="ghost icon" aria-label="More">
    view label() { <Icon name={icons.ellipsis}/> }
    <menus.MenuItem on.click={download()}>
      <Icon name={icons.download}/>"Download the collection"
    </menus.MenuItem>
    <menus.MenuItem on.click={start_empty()}>
      <Icon name={icons.file_plus}/>"Start with no files"
    </menus.MenuItem>
    <menus.MenuItem on.click={load_sample()}>
      <Icon name={icons.library}/>"Load the sample"
    </menus.MenuItem>
  </menus.Menu>
}
