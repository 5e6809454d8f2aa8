// What a visitor sees before signing in.
import icons { Icon }
import ./sign_in { SignInForm }

pub view Welcome() {
  <main class="welcome">
    <div class="stack">
      <p class="wordmark"><Icon name={icons.drama}/>"No Surprises"</p>
      <h1>"Know when the bang is coming."</h1>
      <p class="lead">
        "Tell us what your child finds hard. We'll tell you what to watch for on stage just before it happens, and when you can all relax."
      </p>
      <figure class="card example">
        <small>"When you see"</small>
        <strong>"The keeper puts on her yellow raincoat"</strong>
        <p>"A clap of thunder comes 45 seconds to 2 minutes later."</p>
      </figure>
    </div>
    <SignInForm/>
  </main>
}
