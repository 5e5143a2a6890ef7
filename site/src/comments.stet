// The conversation under one answer.
import widgets/relative_time { RelativeTime }
import ../../src/answers { ShownAnswer }
import ../../src/take_down
import ./prose { Linked }
import ./take_down_button { TakeDownButton }

pub view Comments(id: Str, answer: ShownAnswer, may_comment: Bool, may_take_down: Bool) {
  var is_writing = false

  <div class="comments">
    for comment in answer.comments {
      <p class="comment">
        <strong>"{comment.author} "</strong>
        <span class={if comment.is_taken_down { "muted taken-down" } else { "" }}>
          <Linked text={comment.text}/>
        </span>
        <small class="muted">" · " <RelativeTime at={comment.written_at} is_past={true}/></small>
        if may_take_down and not comment.is_taken_down {
          <small class="muted">" · "</small>
          <TakeDownButton
            class="link small"
            what="{comment.author}'s comment"
            on.confirm={await Server.take_down.comment(id, answer.offer.author_id, comment.id)}
          />
        }
      </p>
    }
    if may_comment and @is_writing {
      <form
        class="row"
        on.submit={
          await Server.answers.comment(id, answer.offer.author_id, form)
          @is_writing = false
        }
      >
        <div>
          <input name="text" aria-label="Your comment" required autofocus autocomplete="off"/>
        </div>
        <button>"Send"</button>
        <button type="button" class="ghost" on.click={@is_writing = false}>"Cancel"</button>
      </form>
    } else if may_comment {
      <button
        class="link small"
        aria-label="Comment on {answer.author}'s answer"
        on.click={@is_writing = true}
      >
        "Add a comment"
      </button>
    }
  </div>
}
