// The museum, which shows what has been restored and is also where a dig is chosen.
import icons { Icon }
import storage
import widgets/dialog
import ../collection
import ../rules/bay { Bay }
import ../rules/lot { Lot }
import ../saving { Exhibit, Sheet, credited_hints, sheet_key }
import ../story/dig { Dig, expedition, site_count }
import ../story/sites { sites }
import ../story/surveys { Depth }
import ./art { Cone, PaintedSign }
import ./label { Label }

pub view Museum() {
  var reading: Exhibit? = none

  <title>"The museum · Signs of the Road Age"</title>
  <main class="museum">
    <header>
      <p class="eyebrow">
        "{site_count - collection.sites_left.size} of {site_count} sites restored"
      </p>
      <h1>"Museum of the Road Age"</h1>
      <p class="lead">
        if collection.sites_left.is_empty() {
          "The collection is complete, and the Road Age is now fully understood."
        } else {
          "They paved the world, and kept the best parts for the cones. Choose any site to dig."
        }
      </p>
    </header>
    <ul class="gallery sites">
      for i, dig in expedition key i {
        if collection.exhibit_of(dig) is some(exhibit) {
          <Restored exhibit={exhibit} on.read={@reading = exhibit}/>
        } else {
          <Buried dig={dig} lot={sites[i].lot()}/>
        }
      }
    </ul>
    <Surveys on.read={@reading = value}/>
    if @reading is some(exhibit) { <Reading exhibit={exhibit} on.close={@reading = none}/> }
  </main>
}

view Surveys(on.read: Exhibit) {
  <header class="wing">
    <h2>"Open surveys"</h2>
    <p class="lead">
      "There is no end of parking lots. Sink a trench anywhere, and you’ll strike a new one."
    </p>
  </header>
  <div class="depths">
    for depth in Depth.all {
      <div>
        <button
          class="plain"
          aria-label="New {depth.name} survey"
          on.click={collection.open_survey(depth)}
        >
          <b><Icon name={icons.shovel}/>" {depth.title}"</b>
          "{depth.side} × {depth.side} bays, {depth.symbols} symbols"
        </button>
        for dig in collection.unfinished_surveys(depth) key dig.name() {
          <a href={dig.address()}>"Go back to {dig.name()}"</a>
        }
      </div>
    }
  </div>
  <ul class="gallery surveys">
    for i, exhibit in collection.exhibits.filter(exhibit => exhibit.dig is :survey(_, _)) key i {
      <Restored exhibit={exhibit} on.read={on.read(exhibit)}/>
    }
  </ul>
}

view Restored(exhibit: Exhibit, on.read) {
  <li class="restored">
    <a href={exhibit.dig.address()}>
      <Miniature lot={exhibit.lot} cones={exhibit.cones}/>
      <span class="eyebrow">{exhibit.dig.caption()}</span>
      <cite>{exhibit.dig.theory().title}</cite>
    </a>
    <button class="link" aria-label="Read the label for {exhibit.dig.name()}" on.click={on.read()}>
      "Read the label"
    </button>
  </li>
}

// Nothing is solved or read from storage until a label is asked for, as there may be hundreds.
view Reading(exhibit: Exhibit, on.close) {
  live puzzle = exhibit.puzzle()
  live sheet = storage.slot(sheet_key(exhibit.lot), Sheet {})
  live hints = credited_hints(collection.exhibits, exhibit.lot, @sheet.value)

  <dialog.Dialog class="reading" aria-label="Label for {exhibit.dig.name()}" on.close={on.close()}>
    // The focus begins here, so a label that's taller than the window opens at its top.
    <button class="ghost" on.click={on.close()}>
      <Icon name={icons.arrow_left}/>
      "Back to the gallery"
    </button>
    <Label dig={exhibit.dig} puzzle={@puzzle} hints={@hints}/>
  </dialog.Dialog>
}

view Buried(dig: Dig, lot: Lot) {
  <li class="buried">
    <a href={dig.address()}>
      <Miniature lot={lot} cones={[]}/>
      <span class="eyebrow">{dig.caption()}</span>
      <cite>{dig.name()}</cite>
    </a>
  </li>
}

view Miniature(lot: Lot, cones: List<Bay>) {
  <svg class="miniature" viewBox="0 0 {lot.side * 100} {lot.side * 100}" aria-hidden="true">
    for bay in lot.bays() key bay.name() {
      sign = lot.sign_at(bay)
      <g transform="translate({bay.column * 100} {bay.row * 100})">
        <rect width="100" height="100" class.sand={cones.is_empty() and sign is none}/>
        if sign is some(painted) { <PaintedSign sign={painted}/> }
        if cones.has(bay) { <Cone/> }
      </g>
    }
  </svg>
}
