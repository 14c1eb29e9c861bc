// The buttons at the end of a table's row.
import icons { Icon }

pub view RowButtons(name: Str, on.edit, on.remove) {
  <span class="row-buttons">
    <button class="ghost icon small" aria-label="Edit {name}" data-tip="Edit" on.click={on.edit()}>
      <Icon name={icons.pencil}/>
    </button>
    <button
      class="ghost icon small"
      aria-label="Remove {name}"
      data-tip="Remove"
      on.click={on.remove()}
    >
      <Icon name={icons.trash_2}/>
    </button>
  </span>
}
