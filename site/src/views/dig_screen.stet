// The screen on which a dig is played.
import widgets/shortcuts
import ../collection
import ../session
import ../story/dig { Dig, site_count }
import ./board { Board }
import ./commands { Action, commands }
import ./glossary { Glossary }
import ./label { Label }
import ./notebook { Notebook }
import ./tools { Tools }

pub view DigScreen(dig: Dig) {
  live play = session.game(dig)
  var listener = shortcuts.Listener()

  fn run(command: Action, key: KeyEvent) {
    match command {
      :cone_tool => @play.choose_tool(:cone)
      :bare_tool => @play.choose_tool(:bare)
      :suppose => if not key.repeat { @play.trials.toggle_choosing() }
      // A key that's held down would give the whole lot away.
      :hint => if not key.repeat { @play.hints.advance() }
      :undo => @play.moves.undo()
      :redo => @play.moves.redo()
    }
  }

  // The tap that sets down the last cone isn't quite over, and would take the focus back.
  task draw_attention_to_label {
    run while @play.museum.is_label_earned

    await sleep(600ms)
    Window.focus("label")
  }

  <title>"{dig.name()} · Signs of the Road Age"</title>
  <main
    id="dig"
    tabindex="-1"
    class="dig"
    class.survey={dig is :survey(_, _)}
    on.keydown={if @listener.press(event, commands) is some(command) { run(command, event) }}
    on.keydown.escape={@play.trials.stop_choosing()}
  >
    <header>
      <div class="heading">
        <p class="eyebrow">{dig.caption()}</p>
        <h1>{dig.name()}</h1>
      </div>
      <p class="brief" class.familiar={dig is :site(number) and number > 1}>
        "Nine thousand years from now, scholars have unearthed a parking lot. Where did the sacred "
        "cones stand? Each sign counts something, but nobody remembers what."
      </p>
    </header>
    <div class="ground"><Board play={@play}/><Tools play={@play}/></div>
    <div class="desk">
      if @play.is_solved {
        <Label dig={dig} puzzle={@play.puzzle} hints={@play.museum.credit}/>
        <Onward dig={dig}/>
      } else {
        <Glossary play={@play}/>
        <Notebook play={@play} advice={dig.advice()}/>
        <div class="margin"><img src="/ruins.svg" alt=""/></div>
      }
    </div>
  </main>
}

view Onward(dig: Dig) {
  <div class="row">
    if dig is :site(number) and number < site_count {
      <a class="button primary" href="/sites/{number + 1}">"Next site"</a>
    } else if dig is :survey(depth, _) {
      <button class="primary" on.click={collection.open_survey(depth)}>"Another survey"</button>
    }
    <a class="button ghost" href="/museum">"See it in the museum"</a>
  </div>
}
