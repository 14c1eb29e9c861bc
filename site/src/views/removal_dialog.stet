// Asks whether a file's copies go with it. `dialog.confirm` has no room for a third answer.
import widgets/dialog
import ../editing { RemovalQuestion, answer_removal }

pub view RemovalDialog(question: RemovalQuestion) {
  <dialog.AlertDialog
    aria-label={question.title}
    aria-describedby="removal-detail"
    on.close={answer_removal(:cancel)}
  >
    <h2>{question.title}</h2>
    <div id="removal-detail">
      <p>{question.detail}</p>
      <p>"Or remove just this file, which moves {question.move}."</p>
    </div>
    <footer>
      <button autofocus on.click={answer_removal(:cancel)}>"Cancel"</button>
      <button on.click={answer_removal(:just_the_file)}>"Remove just this file"</button>
      <button class="danger" on.click={answer_removal(:whole_branch)}>"Remove"</button>
    </footer>
  </dialog.AlertDialog>
}
