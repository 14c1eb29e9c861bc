// How to use the page, and the rules that it keeps.
import widgets/dialog
import widgets/shortcuts
import ../commands
import ./gauge { Legend }

pub view Help() {
  <dialog.Dialog aria-label="How it works" class="help" on.close={commands.dismiss()}>
    <header>
      <h2>"How it works"</h2>
      <button on.click={commands.dismiss()}>"Close"</button>
    </header>
    <p>
      "Each file sits under the one that it was made from. Drag a row onto another to correct that. "
      "Its gauges show what’s left of each quality:"
    </p>
    <Legend/>
    <dl class="rules">
      <dt>"A loss is for good"</dt>
      <dd>
        "No later conversion restores it. A machine can add new text or a contents list, but the old loss stays on record."
      </dd>
      <dt>"A false master is poorer than it looks"</dt>
      <dd>
        "It’s called a master, but it was saved as more than it holds, or its line has lost something. A job in the plan says so if it would make one."
      </dd>
      <dt>"Replaceable means there’s a route"</dt>
      <dd>
        "The page lists available conversions that lead from an intact file of the same work to all that this one requires. That’s if this one file were lost, so two files may each rely on the other."
      </dd>
      <dt>"A place can take many files at once"</dt>
      <dd>
        "Its forecast supposes that every intact file there is damaged, along with any of the same works that have no place. Its rescue list names files to copy elsewhere, so that nothing would be lost for good."
      </dd>
      <dt>"A replaced file may still be needed"</dt>
      <dd>
        "A file is only replaced while its heir, the latest copy in its place, has all that it requires. If that heir is damaged or unreadable, an intact file reads “Still needed”."
      </dd>
      <dt>"Hand corrections can’t be repeated"</dt>
      <dd>
        "They only come back from a file that still carries them. If you waive them, that covers just those that the file carries now. Any that it or its remade copy gains later are required until you waive those too."
      </dd>
      <dt>"Retouching paints over what was scanned"</dt>
      <dd>
        "A new copy or a replacement doesn’t count if it inherits retouching that the file doesn’t have. You can accept that for one file, among its requirements, and the page then says whose retouching the copy would carry."
      </dd>
    </dl>
    <p>
      "Try marking an original damaged, or JPEG obsolete, and see how the plan changes. Your work is saved in this browser."
    </p>
    <shortcuts.Sheet commands={commands.with_keys}/>
  </dialog.Dialog>
}
