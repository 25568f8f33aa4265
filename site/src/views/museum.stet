// The museum, which shows what has been restored and is also where a dig is chosen.
import ../collection
import ../rules/bay { Bay }
import ../rules/lot { Lot }
import ../saving { Exhibit }
import ../story/dig { Dig, expedition, site_count }
import ../story/sites { sites }
import ./art { Cone, PaintedSign }

pub view Museum() {
  <title>"The museum · Signs of the Road Age"</title>
  <main class="museum">
    <header>
      <p class="eyebrow">
        "{site_count - collection.sites_left.size} of {site_count} sites restored"
      </p>
      <h1>"Museum of the Road Age"</h1>
      <p class="lead">
        if collection.sites_left.is_empty() {
          "The collection is complete, and the Road Age is now fully understood."
        } else {
          "They paved the world, and kept the best parts for the cones. Choose any site to dig."
        }
      </p>
    </header>
    <ul class="gallery sites">
      for i, dig in expedition key i {
        if collection.exhibits.first_where(exhibit => exhibit.dig == dig) is some(exhibit) {
          <Restored exhibit={exhibit}/>
        } else {
          <Buried dig={dig} lot={sites[i].lot()}/>
        }
      }
    </ul>
  </main>
}

view Restored(exhibit: Exhibit) {
  <li class="restored">
    <a href={exhibit.dig.address()}>
      <Miniature lot={exhibit.lot} cones={exhibit.cones}/>
      <span class="eyebrow">{exhibit.dig.caption()}</span>
      <cite>{exhibit.dig.theory().title}</cite>
    </a>
  </li>
}

view Buried(dig: Dig, lot: Lot) {
  <li class="buried">
    <a href={dig.address()}>
      <Miniature lot={lot} cones={[]}/>
      <span class="eyebrow">{dig.caption()}</span>
      <cite>{dig.name()}</cite>
    </a>
  </li>
}

view Miniature(lot: Lot, cones: List<Bay>) {
  <svg class="miniature" viewBox="0 0 {lot.side * 100} {lot.side * 100}" aria-hidden="true">
    for bay in lot.bays() key bay.name() {
      sign = lot.sign_at(bay)
      <g transform="translate({bay.column * 100} {bay.row * 100})">
        <rect width="100" height="100" class.sand={cones.is_empty() and sign is none}/>
        if sign is some(painted) { <PaintedSign sign={painted}/> }
        if cones.has(bay) { <Cone/> }
      </g>
    }
  </svg>
}
