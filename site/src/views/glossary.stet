// The glossary: what each meaning is, and an entry for each symbol in which to cross them off.
import ../rules/lot { Symbol }
import ../session
import ../story/wording { definition }
import ./art { Tile }
import ./example { Example }
import ./medium { medium_of }

pub view Glossary(play: session.game) {
  <section class="glossary" aria-label="Glossary" style.--meanings={play.lot.meanings.size}>
    <header>
      <h2>"Glossary"</h2>
      <p>"Cross off all but one meaning for each symbol. No two share one."</p>
    </header>
    <ul class="key">
      for meaning in play.lot.meanings {
        <li>
          <Example meaning={meaning}/>
          <p><b>{meaning.title}</b> " {definition(meaning)}"</p>
        </li>
      }
    </ul>
    for symbol in play.lot.symbols() { <Entry play={play} symbol={symbol}/> }
  </section>
}

view Entry(play: session.game, symbol: Symbol) {
  <div class="entry" role="group" aria-label="The {symbol.title}">
    <h3><Tile symbol={symbol}/><span>{symbol.title}</span></h3>
    for meaning in play.lot.meanings {
      medium = medium_of(:crossed(symbol, meaning), play.work, play.verdict)
      is_supposed = play.work.supposition == :means(symbol, meaning)
      aside = if is_supposed { ", supposed" } else { medium.aside }
      <button
        type="button"
        class="plain meaning in-{medium.name}"
        class.is-supposed={is_supposed}
        class.settled={play.notes.settled(symbol) == meaning}
        class.tentative={play.work.ink.settled(symbol) != meaning}
        class.hinted={
          play.explained_hint is some(hint)
            and hint.all_facts().has(:crossed(symbol, meaning))
            and play.notes.allows(symbol, meaning)
        }
        aria-label="Cross off {meaning.title} for the {symbol.title}{aside}"
        aria-pressed={not play.notes.allows(symbol, meaning)}
        on.click={play.press_meaning(symbol, meaning)}
      >
        {meaning.title}
      </button>
    }
  </div>
}
