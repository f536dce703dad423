// The first screen, where a passenger looks for a trip.
import ../../src/board
import ./layout { Shell }

view BoardScreen() at "/" in Shell {
  live listings = await Server.board.list()

  <title>"Find a ride"</title>
  <main class="flow">
    <h1>"Where are you going?"</h1>
    <ul class="list">
      for listing in @listings {
        <li>"{listing.plan.start} → {listing.plan.destination()}"</li>
      }
    </ul>
  </main>
}
