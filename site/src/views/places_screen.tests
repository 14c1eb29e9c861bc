import test_tabs { BrowserTab, css }
import ../test_kit/steps { add_place, choose, go_to, open_page }

with test_tabs

fn listed(tab: BrowserTab) -> List<Text> {
  cells = tab.texts(css("tbody td")).filter(it => not it.is_blank())
  cells.chunks(6).map(it => it.join(" ")).list()
}

test "each place has its counts" {
  tab = open_page()
  go_to(tab, "Places")
  expect listed(tab) == ["Main store 7 6 4 2 0", "Tape vault 3 3 2 1 0", "Web server 7 5 2 3 0"]
  expect tab.texts(css(".unplaced")) == ["0 intact files have no place."]
}

test "a place needs a name of its own" {
  (name, problem) = each((" ", "Give it a name."), (" main STORE", "That name is taken."))
  tab = open_page()
  add_place(tab, name)
  expect tab.texts(css("dialog .alert")) == [problem]
  tab.click("Cancel")
  expect listed(tab).size == 3
}

test "a place can only be removed while no file is recorded there" {
  tab = open_page()
  add_place(tab, " Annex ")
  tab.click("Remove Web server")
  expect tab.has_text(css(".toasts"), "Web server can’t be removed") and listed(tab).size == 4
  tab.click("Remove Annex")
  expect listed(tab).size == 3
  tab.click("Undo")
  expect listed(tab)[3] == "Annex 0 0 0 0 0"
}

test "starting with no files keeps the places" {
  tab = open_page()
  choose(tab, "Start with no files")
  tab.click("Replace")
  go_to(tab, "Places")
  expect listed(tab) == ["Main store 0 0 0 0 0", "Tape vault 0 0 0 0 0", "Web server 0 0 0 0 0"]
}
