// The page's frame and its addresses.
import widgets/tooltips
import ./story/dig { SiteNumber }
import ./views/art { Cone }
import ./views/dig_screen { DigScreen }

view Frame(children: view()) {
  <header class="masthead">
    <a class="wordmark" href="/">
      <svg viewBox="10 8 80 84" aria-hidden="true"><Cone/></svg>
      "Signs of the Road Age"
    </a>
  </header>
  children()
  <tooltips.Tooltips/>
}

view Home() at "/" in Frame { <DigScreen dig={:site(1)}/> }

view SiteScreen(number: SiteNumber) at "/sites/{number}" in Frame {
  <DigScreen dig={:site(number)}/>
}

view Lost() at else in Frame {
  <title>"No through road · Signs of the Road Age"</title>
  <main class="flow narrow">
    <h1>"No through road"</h1>
    <p>"Nothing has been unearthed at this address. " <a href="/">"Return to the dig."</a></p>
  </main>
}
