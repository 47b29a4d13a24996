// Which of a family's essentials are missing, and what's held back for each.
import icons { Icon }
import ../../src/sheets { ShownNeed, ShownSheet }
import ./parts { Counted, Dollars, PictureIcon }
import ./words { item_name, say }

pub view Essentials(sheet: ShownSheet) {
  live missing = sheet.needs.filter(need => need.missing > 0)
  live arrived = sheet.needs.filter(need => need.missing == 0)

  <section class="stack">
    <h2 class="row">
      {say(:still_missing)}
      <span class="end muted missing-total"><Dollars amount={sheet.figures.missing_cost}/></span>
    </h2>
    if @missing.is_empty() {
      <p class="alert success">{say(:nothing_missing)}</p>
    } else {
      <ul class="needs">
        for need in @missing { <MissingNeed need={need}/> }
      </ul>
    }
    if not @arrived.is_empty() {
      <h3>{say(:have_arrived)}</h3>
      <ul class="arrived">
        for need in @arrived {
          <li>
            <Icon name={icons.check}/>
            <Counted name={item_name(need.essential.name)} count={need.needed}/>
          </li>
        }
      </ul>
    }
  </section>
}

view MissingNeed(need: ShownNeed) {
  live received = need.needed - need.missing

  <li class="need">
    <PictureIcon picture={need.essential.picture}/>
    <div>
      <h3><bdi>{item_name(need.essential.name)}</bdi></h3>
      <p class="count">{say(:count_of(@received, need.needed))}</p>
    </div>
    <progress value={@received} max={need.needed} aria-hidden="true"></progress>
    <p class="working">
      "{need.missing} × " <Dollars amount={need.essential.list_price}/> " = "
      <b><Dollars amount={need.missing_cost}/></b>
    </p>
    if need.unconfirmed > 0 {
      <p class="unconfirmed warning">{say(:unconfirmed(need.unconfirmed))}</p>
    }
  </li>
}
