// What a visitor sees: what the board is for, beside the form to sign in.
import icons { Icon }
import ../../share/standing { Standing }
import ./guide_view { StandingIcon }
import ./sign_in { SignInForm }

pub view Welcome() {
  <main class="welcome">
    <div class="pitch">
      <span class="logo"><Icon name={icons.pencil_ruler}/></span>
      <h1>"Projects your bench can build"</h1>
      <p class="lead">
        "Tick what your tools can do. We'll show you what you can make with them, even if it takes another member's jig to get there."
      </p>
      <ul>
        for standing in Standing.all {
          <li class="standing-{standing.name}">
            <StandingIcon standing={standing}/>
            <div><strong>{standing.title}</strong> <p>{meaning(standing)}</p></div>
          </li>
        }
      </ul>
    </div>
    <SignInForm/>
  </main>
}

table meaning(standing: Standing) -> Str {
  :ready        => "Your own tools cover every operation."
  :after_jigs   => "A homemade fixture lets a simple tool do a harder job. You get them in order."
  :out_of_reach => "You see just which operations you lack, and what's worth getting next."
}
