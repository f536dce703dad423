// News counts as read once the reader has opened what it's about.
import ../../src/news { NewsId }

// This draws nothing. It covers the messages from `writer_id`, or if that's none, the rest of the
// trip's news.
pub view MarkRead(trip_id: Str, writer_id: Text? = none) {
  live unread = Server.news.unread_about(trip_id)
  live shown = (@unread else []).filter(id => is_covered(id, writer_id))

  task mark {
    run while not @shown.is_empty()
    restart on @shown

    // If this fails, the news just stays unread, which isn't worth an error message.
    await Server.news.mark_read(@shown) catch _ {}
  }
}

fn is_covered(id: NewsId, writer_id: Text?) -> Bool {
  if id.event is :wrote { writer_id == id.actor_id } else { writer_id is none }
}
