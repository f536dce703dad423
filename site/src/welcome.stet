// What a visitor sees: how the board works, and the form to sign in.
import icons { Icon }
import ./sign_in { SignInForm }

pub view Welcome() {
  <main class="welcome">
    <div class="sign">
      <h1>"Rides by the Stretch"</h1>
      <p>"Join a trip for part of the way, and split each stretch with whoever is in the car."</p>
      <ol aria-label="An example">
        <Example from="Lisbon" cost={12} people={2}/>
        <Example from="Leiria" cost={12} people={4}/>
        <Example from="Coimbra" cost={15} people={3}/>
      </ol>
      <p>"Before you ask for a seat, you see your share and the most that it could ever be."</p>
    </div>
    <SignInForm/>
  </main>
}

// `cost` is in whole euros.
view Example(from: Str, cost: Int, people: Int) {
  <li>
    <strong class="town">{from}</strong>
    <span class="people">
      for _ in 0..people { <Icon name={icons.user}/> }
    </span>
    <span>"€{cost} ÷ {people}"</span>
    <strong class="each">"€{cost / people} each"</strong>
  </li>
}
