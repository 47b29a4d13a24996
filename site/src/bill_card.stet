// One bill, with where it stands and what has been paid toward it.
import icons { Icon }
import locale
import ../../share/money { Money }
import ../../src/bill { Standing }
import ../../src/shown_bills { ShownBill }
import ./calendar { has_passed }
import ./line_card { StageBadge }
import ./parts { Dollars, Said, dollars }
import ./words { Say, say }

pub view BillCard(bill: ShownBill, children: view()) {
  live is_late = has_passed(bill.terms.due)

  <li class="bill is-{bill.standing.name}">
    <div class="top">
      <span class="picture"><Icon name={icons.receipt_text}/></span>
      <h3><bdi>{bill.terms.title}</bdi></h3>
      <b class="price"><Dollars amount={bill.terms.amount}/></b>
      <p class="about"><Said message={:due_on(locale.date(bill.terms.due))}/></p>
    </div>
    <div class="row standing">
      <span class="badge {tone(bill.standing, @is_late)}">
        {say(label(bill.standing, @is_late))}
      </span>
      <span class="end unpaid"><Said message={:unpaid(dollars(bill.unpaid))}/></span>
    </div>
    if not bill.payments.is_empty() {
      <ul class="payments">
        for i, payment in bill.payments key i {
          <li class="row">
            <span>
              <Said message={:payment_of(dollars(payment.amount))}/>
              " · " <bdi>{locale.date(payment.date)}</bdi>
            </span>
            <StageBadge stage={payment.stage}/>
          </li>
        }
      </ul>
    }
    <small>
      <b><Said message={:added_by(bill.added_by)}/></b>
      " · "
      <bdi>{locale.date_time(bill.added_at)}</bdi>
    </small>
    if bill.cancellation is some(cancellation) {
      <div class="note">
        <small>
          <b><Said message={:cancelled_by(cancellation.name)}/></b>
          " · " <bdi>{locale.date_time(cancellation.at)}</bdi>
        </small>
        <p><bdi>{cancellation.reason}</bdi></p>
      </div>
    }
    children()
  </li>
}

table label(standing: Standing, is_late: Bool) -> Say {
  :cancelled     | _     => :bill_cancelled
  :questioned    | _     => :bill_questioned
  :due           | true  => :bill_overdue
  :due           | false => :bill_due
  :being_checked | _     => :being_checked
  :paid          | _     => :bill_paid
}

table tone(standing: Standing, is_late: Bool) -> Literal {
  :cancelled     | _     => "muted"
  :questioned    | _     => "danger"
  :due           | true  => "danger"
  :due           | false => "warning"
  :being_checked | _     => "hue-1"
  :paid          | _     => "success"
}

// Shows nothing if there's enough for every bill.
pub view ShortNotice(short_by: Money) {
  if short_by > 0 {
    <div class="alert danger short"><Said message={:short_by(dollars(short_by))}/></div>
  }
}
