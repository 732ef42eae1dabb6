// Where a side's customers and the farm talk things over.
import avatar { Avatar }
import widgets/relative_time { RelativeTime }
import ../../share/seats { Seat }
import ../../src/conversation { Conversation, Entry }

pub view EntryList(talk: Conversation) {
  <ul class="list conversation">
    for entry in talk.entries { <EntryRow entry={entry}/> }
  </ul>
  if talk.has_older {
    <p class="muted">"Only the latest {talk.entries.size} entries are shown."</p>
  }
}

pub view MessageForm(side_id: Text, is_hidden: Bool) {
  <form
    key={side_id}
    hidden={is_hidden}
    on.submit={
      await Server.conversation.write(side_id, form)
      form.reset()
    }
  >
    <div>
      <textarea
        name="message"
        aria-label="Message"
        placeholder="Say what matters most to you, or suggest a trade"
        required
      ></textarea>
    </div>
    <div class="row">
      <small class="muted">"Both customers and the farm can read this."</small>
      <button class="primary end">"Send"</button>
    </div>
  </form>
}

view EntryRow(entry: Entry) {
  <li>
    <Avatar name={entry.author}/>
    <div>
      if entry.message is some(text) {
        <p class="headline">
          <AuthorBadge seat={entry.author_seat}/>" "<strong>{entry.author}</strong>
        </p>
        <p class="message">{text}</p>
      } else {
        <p class="headline muted">
          <AuthorBadge seat={entry.author_seat}/>" {entry.author} {entry.phrase}."
        </p>
      }
    </div>
    <small class="muted"><RelativeTime at={entry.at} is_past={true}/></small>
  </li>
}

view AuthorBadge(seat: Seat?) {
  match seat {
    some(:first) => <span class="badge neutral">"First customer"</span>
    some(:second) => <span class="badge neutral">"Second customer"</span>
    none => <span class="badge hue-1">"Farm"</span>
  }
}
