// What a visitor sees: what the app is for, and the way in.
import ./layout { Logo }
import ./sign_in { SignInForm }

pub view Welcome() {
  <main class="welcome">
    <div class="sign stack">
      <Logo/>
      <h1>"When the Lot Fills"</h1>
      <p>"Drive as far as your clock allows, and still find a place to park."</p>
      <p class="how">
        "Drivers and attendants report which lots have space. Say where you are and how long you can drive, and see the farthest lot that usually has room when you'd get there."
      </p>
    </div>
    <SignInForm/>
  </main>
}
