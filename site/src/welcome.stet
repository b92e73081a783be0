// What a visitor sees: what the app is for, beside the form for signing in.
import ../../share/scoring { Answer, Score, Terms }
import ./score_views { ScoreBar, ScoreFigures }
import ./sign_in { SignInForm }

const example = Score(Terms {}, [Answer { worth: 50, mark: 31, progress: :accepted }])

pub view Welcome() {
  <main class="welcome">
    <div class="stack">
      <h1>"Earn It Back"</h1>
      <p class="lead">
        "The test isn't over when it's handed back. Explain each mistake, solve it again, and recover the points."
      </p>
      <div class="card stack example wide-only" aria-hidden="true">
        <ScoreFigures score={example}/>
        <ScoreBar score={example}/>
      </div>
    </div>
    <SignInForm/>
  </main>
}
