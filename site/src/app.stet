// The page's frame and its addresses.
import icons { Icon }
import router
import widgets/dialog
import widgets/tooltips
import ./collection
import ./double_press
import ./session
import ./story/dig { SiteNumber }
import ./story/surveys { Depth, SurveyNumber }
import ./views/art { Cone }
import ./views/dig_screen { DigScreen }
import ./views/help { Help }
import ./views/museum { Museum }

// No screen can clear a lot without asking.
claim before session.game.start_over() { dialog.confirm returned true }

view Frame(children: view()) {
  var is_help_open = false

  task drop_double_presses { double_press.listen() }

  // The shortcuts are heard only inside the dig, so that's where the focus goes back to.
  action close_help() {
    skip if running

    @is_help_open = false
    await next_draw()
    Window.focus("dig")
  }

  <header class="masthead">
    <a class="wordmark" href="/">
      <svg viewBox="10 8 80 84" aria-hidden="true"><Cone/></svg>
      "Signs of the Road Age"
    </a>
    <nav>
      <a href="/museum">
        <Icon name={icons.landmark}/>
        <span class="word">"Sites and museum"</span>
        if not collection.exhibits.is_empty() {
          <span class="tally">"{collection.exhibits.size}"</span>
        }
      </a>
      <button class="plain" on.click={@is_help_open = true}>
        <Icon name={icons.book_open}/>
        <span class="word">"How to play"</span>
      </button>
    </nav>
  </header>
  children()
  if @is_help_open { <Help on.close={close_help()}/> }
  <tooltips.Tooltips/>
}

// The front door leads to wherever the expedition has got to.
view Home() at "/" in Frame {
  task go_on {
    router.replace(collection.sites_left.first()?.address() else "/museum")
  }
}

view MuseumScreen() at "/museum" in Frame { <Museum/> }

view SiteScreen(number: SiteNumber) at "/sites/{number}" in Frame {
  <DigScreen dig={:site(number)}/>
}

view SurveyScreen(depth: Depth, number: SurveyNumber) at "/surveys/{depth}/{number}" in Frame {
  <DigScreen dig={:survey(depth, number)}/>
}

view Lost() at else in Frame {
  <title>"No through road · Signs of the Road Age"</title>
  <main class="flow narrow">
    <h1>"No through road"</h1>
    <p>"Nothing has been unearthed at this address. " <a href="/">"Return to the dig."</a></p>
  </main>
}
