// What a visitor sees in place of any screen.
import ./beef_chart { SampleChart }
import ./sign_in { SignInForm }

pub view Welcome() {
  <main class="welcome">
    <div class="stack pitch">
      <SampleChart/>
      <h1>"Shared Side of Beef"</h1>
      <p class="muted">
        "Two households, one cutting sheet. Rank the cuts you'd like, and we'll find the ones that suit you both."
      </p>
    </div>
    <SignInForm/>
  </main>
}
