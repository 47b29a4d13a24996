// Every line that's waiting for a member of staff, by family.
import ../../src/account
import ../../src/to_do
import ./caseworker_views { CheckedCaseworker }
import ./layout { Shell }
import ./line_card { LineCard }
import ./parts { dollars }

view ToDoScreen() at "/to-do" in Shell {
  live me = await Server.account.me()
  live sheets = await Server.to_do.list()

  <title>"To do"</title>
  <hgroup>
    <h1>"To do"</h1>
    <p>
      if @me.duties.has(:supervise) {
        "Lines that families have confirmed, for you to accept or return."
      } else {
        "Lines that a family has questioned, or a supervisor has returned."
      }
    </p>
  </hgroup>
  if @sheets.is_empty() { <p class="empty">"Nothing is waiting for you."</p> }
  for sheet in @sheets key sheet.id {
    <section class="to-do">
      <div>
        <h2><a href="/families/{sheet.id}">{sheet.details.name}</a></h2>
        <p class="muted">
          if sheet.part is :supervisor {
            <CheckedCaseworker sheet={sheet}/>
          } else {
            "Caseworker: {sheet.caseworker}"
          }
        </p>
        <p class="muted">
          "{dollars(sheet.figures.remaining)} of {dollars(sheet.figures.allowance)} remains"
        </p>
      </div>
      <ul class="lines">
        for line in sheet.lines key line.version.id {
          <LineCard line={line} needs={sheet.needs} bills={sheet.bills} remaining={sheet.figures.remaining}/>
        }
      </ul>
    </section>
  }
}
