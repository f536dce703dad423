// What others have done about the reader's trips.
import avatar { Avatar }
import widgets/relative_time { RelativeTime }
import ../../src/news { News }
import ./layout { Shell }
import ./wording

view NewsScreen() at "/news" in Shell {
  live latest = await Server.news.latest()
  live unread = @latest.filter(item => not item.is_read).map(item => item.id)

  <title>"News"</title>
  <main class="flow narrow">
    <header>
      <h1>"News"</h1>
      if not @unread.is_empty() {
        <button on.click={await Server.news.mark_read(@unread)}>"Mark all as read"</button>
      }
    </header>
    if @latest.is_empty() {
      <p class="empty">"Requests, answers and messages about your trips will be listed here."</p>
    }
    <ul class="list news">
      for item in @latest key item.id { <NewsRow item={item}/> }
    </ul>
  </main>
}

view NewsRow(item: News) {
  live id = item.id

  <li>
    <Avatar name={item.actor}/>
    <div>
      <a
        href={
          if @id.event is :wrote {
            "/trips/{@id.trip_id}?chat={@id.actor_id}"
          } else {
            "/trips/{@id.trip_id}"
          }
        }
      >
        {@id.event.sentence(item.actor)}
      </a>
      <small>
        "{item.route}, {wording.short_day(item.departs)} · "
        <RelativeTime at={item.at} is_past={true}/>
      </small>
    </div>
    if not item.is_read { <span class="badge primary">"New"</span> }
  </li>
}
