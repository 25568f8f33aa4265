// The screen on which a dig is played.
import ../session
import ../story/dig { Dig }
import ./board { Board }
import ./glossary { Glossary }
import ./notebook { Notebook }

pub view DigScreen(dig: Dig) {
  live play = session.game(dig)

  <title>"{dig.name()} · Signs of the Road Age"</title>
  <main class="dig">
    <header>
      <p class="eyebrow">{dig.caption()}</p>
      <h1>{dig.name()}</h1>
      <p class="brief">
        "Where did the sacred cones stand? Each painted sign counts something about them, but what "
        "each symbol counts has been forgotten."
      </p>
    </header>
    <div class="ground"><Board play={@play}/></div>
    <div class="desk">
      <Glossary play={@play}/>
      <Notebook play={@play} advice={dig.advice()}/>
    </div>
  </main>
}
