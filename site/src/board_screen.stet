// The first screen, where a passenger looks for a trip.
import calls
import locale
import time
import widgets/combobox
import ../../src/board { Results, Search }
import ./layout { Shell }
import ./listing_card { ListingCard }

view BoardScreen(
  edit from: Text = "",
  edit to: Text = "",
  edit day: time.Date? = none,
  edit cursor: Text = "",
) at "/" in Shell {
  live latest =
    Server.board.search(Search { from: @from, to: @to, since: start_of(@day), cursor: @cursor })
  live found = calls.keep_previous(@latest)

  <title>"Find a ride"</title>
  <main class="flow">
    <div class="sign">
      <h1>"Where are you going?"</h1>
      <p>"Join a trip at any town on its way, and pay only for the stretches that you ride."</p>
      <div class="search" role="search">
        <TownField label="From" text={@from} on.change={(@from, @cursor) = (value, "")}/>
        <TownField label="To" text={@to} on.change={(@to, @cursor) = (value, "")}/>
        <label>"On or after" <input type="date" value={edit @day} on.change={@cursor = ""}/></label>
      </div>
    </div>
    if @latest.failure is some(error) {
      <p class="alert danger">{error.message}</p>
    } else if @found.value is some(results) {
      <Listings results={results} cursor={edit @cursor}/>
    }
  </main>
}

fn start_of(day: time.Date?) -> Moment? {
  locale.moment_at(try day, time.TimeOfDay.from_ms_since_midnight(0))
}

view TownField(label: Str, text: Str, on.change: Text) {
  live latest = Server.board.towns(text)
  live towns = calls.keep_previous(@latest)

  <label>
    {label}
    <combobox.Combobox
      aria-label={label}
      placeholder="Any town"
      text={text}
      options={@towns.value else []}
      on.input={on.change(value)}
      on.pick={on.change(value)}
    >
      view row(town) { {town} }
    </combobox.Combobox>
  </label>
}

view Listings(results: Results, edit cursor: Text) {
  if results.listings.is_empty() {
    <div class="empty">
      <p>"Nobody is driving that way yet."</p>
      <a class="button" href="/post">"Post your own trip"</a>
    </div>
  }
  <ul id="listings" class="listings">
    for listing in results.listings { <ListingCard listing={listing}/> }
  </ul>
  <div class="row">
    if @cursor != "" { <button on.click={@cursor = ""}>"Soonest trips"</button> }
    if results.next is some(next) {
      <button
        class="end"
        on.click={
          @cursor = next
          Window.scroll_to("listings")
        }
      >
        "Later trips"
      </button>
    }
  </div>
}
