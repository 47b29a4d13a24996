// Every line that's waiting for a member of staff, by family, and a caseworker's bills to pay.
import ../../src/account
import ../../src/to_do { DueBill }
import ./bill_card { BillCard }
import ./bill_forms { BillButtons }
import ./calendar
import ./caseworker_views { CheckedCaseworker }
import ./layout { Shell }
import ./line_card { LineCards }
import ./parts { Dollars }

view ToDoScreen() at "/to-do" in Shell {
  live me = await Server.account.me()
  live sheets = await Server.to_do.list()
  live bills = Server.to_do.bills(calendar.date)

  <title>"To do"</title>
  <hgroup>
    <h1>"To do"</h1>
    <p>
      if @me.duties.has(:supervise) {
        "Lines that families have confirmed, for you to accept or return."
      } else {
        "Lines that a family has questioned, or a supervisor has returned, and bills to pay soon."
      }
    </p>
  </hgroup>
  if @sheets.is_empty() and @bills?.is_empty() == true {
    <p class="empty">"Nothing is waiting for you."</p>
  }
  for sheet in @sheets key sheet.id {
    <section class="to-do">
      <div>
        <h2><a href="/families/{sheet.id}"><bdi>{sheet.details.name}</bdi></a></h2>
        <p class="muted">
          if sheet.part is :supervisor {
            <CheckedCaseworker sheet={sheet}/>
          } else {
            "Caseworker: " <bdi>{sheet.caseworker}</bdi>
          }
        </p>
        <p class="muted">
          <Dollars amount={sheet.figures.remaining}/> " of "
          <Dollars amount={sheet.figures.allowance}/> " remains"
        </p>
      </div>
      <LineCards sheet={sheet} lines={sheet.lines}/>
    </section>
  }
  if @bills is some(bills) and not bills.is_empty() { <BillsToPay bills={bills}/> }
}

view BillsToPay(bills: List<DueBill>) {
  <section class="to-do">
    <div>
      <h2>"Bills to pay"</h2>
      <p class="muted">"Past due, or due within seven days"</p>
    </div>
    <ul class="lines">
      for due in bills key due.bill.id {
        <BillCard bill={due.bill}>
          <a class="whose" href="/families/{due.family_id}"><bdi>{due.family}</bdi></a>
          <BillButtons family_id={due.family_id} bill={due.bill}/>
        </BillCard>
      }
    </ul>
  </section>
}
