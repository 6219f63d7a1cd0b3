// What a visitor sees: how the app works, and the form for signing in.
import ./overlap { Overlap }
import ./sign_in { SignInForm }

pub view Welcome() {
  <main class="welcome">
    <div class="stack">
      <Overlap/>
      <h1>"Only the Shared Yeses"</h1>
      <p class="lead">
        "Planning something together? Find out what you'd both welcome, without having to be the one who asks."
      </p>
      <ol>
        <li><strong>"Answer alone. "</strong>"Mark each idea yes, willing or no."</li>
        <li><strong>"Seal your form. "</strong>"Nothing is shown until you both have."</li>
        <li><strong>"See what you share. "</strong>"The other ideas stay out of sight."</li>
      </ol>
    </div>
    <SignInForm/>
  </main>
}
