// The ways to take the whole collection away, and to put another in its place.
import browser
import icons { Icon }
import json
import uploads
import widgets/menus
import widgets/toasts
import ../collection
import ../navigation
import ../rules/archive { Archive }
import ../rules/consent { has_no_idle_waiver }
import ../rules/opening { read_archive }
import ../sample

fn download() {
  Files.download(File([json.pretty(json.encode(collection.archive))], "collection.json"))
}

action open_file(file: File) {
  queue if running

  text = await Files.read_text(file) else ""
  opened = read_archive(text) else {
    toasts.show("That isn’t a collection from this page, so nothing has changed.", kind: :error)
    return
  }

  await replace_with(
    opened,
    "Open this collection of {opened.holdings.size.with_noun("file", "files")}?",
    is_new_collection: true,
  )
}

action start_empty() {
  skip if running

  empty = Archive.of(collection.workshop, []) else return
  await replace_with(empty, "Start with no files, keeping the formats, conversions and places?")
}

action load_sample() {
  skip if running

  await replace_with(sample.collection(), "Go back to the sample?", is_new_collection: true)
}

fn replace_with(next: Archive, question: Str, is_new_collection: Bool = false) {
  proved require has_no_idle_waiver(next)

  detail = "It replaces the collection that’s here. Undo brings that back until you leave the page."
  if not await collection.confirm(question, detail, "Replace") { return }
  if collection.commit_decision(copy next, is_new_collection: is_new_collection) {
    navigation.go_to(:outline)
    navigation.select(next.holdings.first()?.id)
  }
}

pub view CollectionMenu() {
  <uploads.FileButton
    class="ghost"
    aria-label="Open a collection"
    accept=".json,application/json"
    multiple={false}
    on.files={for file in value { open_file(file) }}
  >
    <Icon name={icons.folder_open}/><span class="wide-only">"Open"</span>
  </uploads.FileButton>
  <menus.Menu class="ghost icon" aria-label="More">
    view label() { <Icon name={icons.ellipsis}/> }
    <menus.MenuItem on.click={download()}>
      <Icon name={icons.download}/>"Download the collection"
    </menus.MenuItem>
    <menus.MenuItem on.click={start_empty()}>
      <Icon name={icons.file_plus}/>"Start with no files"
    </menus.MenuItem>
    <menus.MenuItem on.click={load_sample()}>
      <Icon name={icons.library}/>"Load the sample"
    </menus.MenuItem>
  </menus.Menu>
}
