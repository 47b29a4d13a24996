// One line of a sheet, with where it stands and how it got there.
import icons { Icon }
import ../../share/steps { Stage }
import ../../src/sheets { ShownSheet }
import ../../src/shown_lines { ShownEvent, ShownLine, ShownPlace }
import ./answer_buttons { AnswerButtons }
import ./budget { Budget }
import ./line_views { Circumstances, Happening, Title }
import ./line_words
import ./parts { Warnings, PictureIcon, Said, dollars }
import ./staff_buttons { StaffButtons }
import ./words { item_name, say }

// `lines` are those of the sheet's that are to be shown.
pub view LineCards(sheet: ShownSheet, lines: List<ShownLine>, shows_history: Bool = false) {
  live budget = Budget(sheet)

  <ul class="lines">
    for line in lines key line.version.id {
      <LineCard line={line} budget={@budget} shows_history={shows_history}/>
    }
  </ul>
}

view LineCard(line: ShownLine, budget: Budget, shows_history: Bool) {
  <li class="line is-{line.stage.name}" tabindex="-1">
    <div class="top">
      if line.entry is :handover(_) {
        <span class="picture"><Icon name={icons.banknote}/></span>
      } else if line.entry.is_payment() {
        <span class="picture"><Icon name={icons.receipt_text}/></span>
      } else {
        <PictureIcon picture={line.essential?.picture else :box}/>
      }
      <h3><Title entry={line.entry}/></h3>
      <b class="price" class.success={line.entry.is_donation()}>
        <bdi>{line_words.price(line.entry)}</bdi>
      </b>
      <p class="about">
        <Circumstances entry={line.entry} bills={budget.bills}/>
        if line.essential is some(essential) {
          " · "
          <Said message={:counts_toward(item_name(essential.name), dollars(essential.list_price))}/>
        }
        if line.has_receipt {
          " · "
          <a
            href="/receipts/{line.version.family_id}/{line.version.id}"
            target="_blank"
            rel="external"
          >
            {say(:see_receipt)}
          </a>
        }
        if line.came_from is some(place) { " · " <PlaceLink label="Came from" place={place}/> }
        if line.moved_to is some(place) { " · " <PlaceLink label="Went to" place={place}/> }
      </p>
    </div>
    <Warnings used={line.warning}/>
    for i, event in open_notes(line.history) key i {
      <div class="note"><Happening event={event} line={line} bills={budget.bills}/></div>
    }
    <details open={shows_history}>
      <summary><StageBadge stage={line.stage}/> <span>{say(:history)}</span></summary>
      <ol class="history">
        for i, event in line.history key i {
          <li><Happening event={event} line={line} bills={budget.bills}/></li>
        }
      </ol>
    </details>
    if line.must_wait { <p class="muted">{say(:must_wait)}</p> }
    if line.conflict is some(reason) { <p class="muted">{reason}</p> }
    if line.actions.has(:question) {
      <AnswerButtons line={line}/>
    } else if not line.actions.is_empty() {
      <StaffButtons line={line} budget={budget}/>
    }
  </li>
}

// One reply answers every question and return before it, so the card shows all that are waiting.
// If none is, it shows the caseworker's last word, until the line is settled by being accepted.
fn open_notes(history: [ShownEvent]) -> List<ShownEvent> {
  dealt_with_at = history.find_last_where(event => {
    event.step is :replied(_) | :corrected(_) | :withdrawn(_) | :moved_out | :accepted
  })

  recent = history[(dealt_with_at else 0)..]
  unanswered = recent.filter(event => event.step is :questioned(_) | :returned(_))
  if not unanswered.is_empty() { return unanswered }
  recent.filter(event => event.step is :replied(_) | :corrected(_) | :withdrawn(_) | :moved_out)
}

view PlaceLink(label: Str, place: ShownPlace) {
  <a href="/families/{place.family_id}/lines/{place.id}">"{label} " <bdi>{place.family}</bdi></a>
}

table tone(stage: Stage) -> Literal {
  :waiting                 => "warning"
  :questioned or :returned => "danger"
  :confirmed               => "hue-1"
  :accepted                => "success"
  :withdrawn or :moved     => "muted"
}

pub view StageBadge(stage: Stage) {
  <span class="badge {tone(stage)}">
    match stage {
      :waiting => <Icon name={icons.hourglass}/>
      :questioned => <Icon name={icons.message_circle_question_mark}/>
      :confirmed => <Icon name={icons.check}/>
      :returned => <Icon name={icons.undo_2}/>
      :accepted => <Icon name={icons.check_check}/>
      :withdrawn => <Icon name={icons.x}/>
      :moved => <Icon name={icons.arrow_right_left}/>
    }
    {say(line_words.stage(stage))}
  </span>
}
