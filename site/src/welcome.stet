// What a visitor sees: the idea of the app, and the form to sign in.
import icons { Icon }
import ./sign_in { SignInForm }

pub view Welcome() {
  <main class="welcome">
    <div class="sky dark pitch">
      <p class="eyebrow"><Icon name={icons.satellite}/>"License class for satellite volunteers"</p>
      <h1>"Your worst possible exam"</h1>
      <p>
        "The exam takes one question from each group in the pool, and you don't get to choose which. Practice until even your unluckiest draw is a pass."
      </p>
    </div>
    <SignInForm/>
  </main>
}
