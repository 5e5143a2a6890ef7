// The button with which a curator takes down a question, an answer or a comment.
import widgets/dialog

// `what` is its name in a sentence, and `effect` says what else happens to it.
pub view TakeDownButton(what: Str, effect: Str = "", on.confirm, ...button) {
  <button
    aria-label="Take down {what}"
    on.click={
      detail = "Its words are erased for everyone, and this can't be undone. {effect}"
      if await dialog.confirm(
        "Take down {what}?",
        detail.trim(),
        accept: "Take it down",
        is_destructive: true,
      ) {
        await on.confirm()
      }
    }
    ...
  >
    "Take down"
  </button>
}
