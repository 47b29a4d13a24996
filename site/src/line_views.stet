// What's written on a line and in its history, with each date, amount and name in one piece.
import locale
import ../../share/entries { Entry }
import ../../src/shown_bills { ShownBill }
import ../../src/shown_lines { ShownEvent, ShownLine }
import ./line_words
import ./parts { Counted, Said }
import ./words { say }

pub view Title(entry: Entry) {
  <Counted name={line_words.name(entry)} count={line_words.count(entry)}/>
}

// When it came, from where or in what form, and toward which bill.
pub view Circumstances(entry: Entry, bills: List<ShownBill>) {
  <bdi>{locale.date(entry.date())}</bdi>
  match entry {
    :goods(goods) => if not goods.source.is_blank() { " · " <bdi>{goods.source}</bdi> }
    :handover(handover) => " · {say(line_words.method(handover.method))}"
  }
  if entry.bill_id() is some(id) and bills.first_where(it => it.id == id) is some(bill) {
    " · " <Said message={:toward_bill(bill.terms.title, locale.date(bill.terms.due))}/>
  }
}

pub view Happening(event: ShownEvent, line: ShownLine, bills: List<ShownBill>) {
  <small>
    <b>
      // Only the staff are told which family it was, so these two aren't translated.
      if event.step is :moved_out and line.moved_to is some(to) {
        "Moved to " <bdi>{to.family}</bdi> " by " <bdi>{event.name}</bdi>
      } else if event.step is :moved_in(_) and line.came_from is some(from) {
        "Moved here from " <bdi>{from.family}</bdi> " by " <bdi>{event.name}</bdi>
      } else {
        <Said message={line_words.who_did_what(event.step, event.name)}/>
      }
    </b>
    if event.email is some(email) { " · " <bdi>{email}</bdi> }
    " · " <bdi>{locale.date_time(event.at)}</bdi>
  </small>
  match event.step {
    :entered(entry) | :moved_in(entry) | :corrected(entry) => <p>
      <Title entry={entry}/> " · " <bdi>{line_words.price(entry)}</bdi> " · "
      <Circumstances entry={entry} bills={bills}/>
    </p>
    :replied(reason) | :withdrawn(reason) | :returned(reason) => <p><bdi>{reason}</bdi></p>
    :questioned(question) => <p>
      {say(line_words.concern(question.concern))}
      if not question.remark.is_blank() { " " <bdi>{question.remark.trim()}</bdi> }
    </p>
    :attached | :moved_out | :confirmed | :accepted => {}
  }
}
