// A closure's history and comments.
import avatar { Avatar }
import widgets/relative_time
import ../../share/event { Event }
import ../../src/history { Item }

fn deed(event: Event) -> Text {
  match event {
    :planned(terms) => "planned it for {terms.span().text()}"
    :changed(terms) => "changed it to {terms.span().text()}, “{terms.reason}”"
    :canceled => "canceled it"
    :restored(terms) => "went back to {terms.span().text()}"
    :published(terms) => "published {terms.span().text()}"
    :taken_down => "took it down"
    :cancellation_published => "published the cancellation"
    :commented(_) => "wrote"
  }
}

pub view Discussion(closure_id: Str, items: [Item]) {
  <ol class="history">
    for item in items {
      <li>
        <Avatar name={item.author}/>
        <div>
          <p class="deed"><strong>{item.author}</strong>" {deed(item.event)}"</p>
          if item.event is :commented(text) { <p class="comment">{text}</p> }
          <small class="muted"><relative_time.RelativeTime at={item.at}/></small>
        </div>
      </li>
    }
  </ol>
  <form
    key={closure_id}
    on.submit={
      await Server.history.comment(closure_id, form)
      form.reset()
    }
  >
    <div>
      <textarea
        name="text"
        aria-label="Comment"
        placeholder="Only staff see comments"
        required
      ></textarea>
    </div>
    <button class="end">"Add comment"</button>
  </form>
}
