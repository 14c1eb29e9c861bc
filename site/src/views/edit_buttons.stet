// The pair of buttons that a file, a conversion, a format and a place each have.
import icons { Icon }

pub view EditButtons(name: Str, on.edit, on.remove) {
  <span class="edit-buttons">
    <button class="ghost icon small" aria-label="Edit {name}" data-tip="Edit" on.click={on.edit()}>
      <Icon name={icons.pencil}/>
    </button>
    <button
      class="ghost icon small"
      aria-label="Remove {name}"
      data-tip="Remove"
      on.click={on.remove()}
    >
      <Icon name={icons.trash_2}/>
    </button>
  </span>
}
