// The messages between a driver and one passenger, in a sheet over the trip's screen.
import icons { Icon }
import widgets/dialog
import widgets/relative_time { RelativeTime }
import ../../src/conversations { Conversation }
import ./mark_read { MarkRead }

pub view MessageLink(name: Str, ...a) {
  <a aria-label="Message {name}" ...><Icon name={icons.message_circle}/>"Message"</a>
}

pub view ConversationSheet(trip_id: Str, passenger_id: Str, on.close) {
  live loaded = Server.conversations.get(trip_id, passenger_id)

  <dialog.Sheet side={:right} aria-label="Messages" on.close={on.close()}>
    <div class="conversation">
      <div class="row">
        <h2>{@loaded?.other_name else "Messages"}</h2>
        <button class="ghost icon end" aria-label="Close" on.click={on.close()}>
          <Icon name={icons.x}/>
        </button>
      </div>
      if @loaded.failure is some(error) {
        <p class="alert danger">{error.message}</p>
      } else if @loaded is some(conversation) {
        <MarkRead trip_id={trip_id} writer_id={conversation.other_id}/>
        <Messages conversation={conversation}/>
        <form
          class="row"
          key={passenger_id}
          on.submit={
            await Server.conversations.send(trip_id, passenger_id, form)
            form.reset()
          }
        >
          <div>
            <input
              name="text"
              aria-label="Your message"
              placeholder="Your message"
              autocomplete="off"
              required
              autofocus
            />
          </div>
          <button class="primary">"Send"</button>
        </form>
      }
    </div>
  </dialog.Sheet>
}

view Messages(conversation: Conversation) {
  <div class="messages" role="log" follow={conversation.messages.count(message => message.is_mine)}>
    <small class="muted">
      "Agree on where to meet, and how to pay. Only you and {conversation.other_name} are shown this."
    </small>
    for i, message in conversation.messages key i {
      <div class="message" class.mine={message.is_mine}>
        <span class="sr-only">
          if message.is_mine { "You:" } else { "{conversation.other_name}:" }
        </span>
        <p>{message.text}</p>
        <small class="muted"><RelativeTime at={message.sent_at} is_past={true}/></small>
      </div>
    }
  </div>
}
