// The forms with which the staff add a bill, pay it and cancel it.
import locale
import widgets/toasts
import ../../share/terms { earliest_due, latest_due }
import ../../src/bills
import ../../src/sheets
import ../../src/shown_bills { ShownBill }
import ./budget { Budget }
import ./calendar
import ./entry_forms { NewGoods }
import ./form_parts { Field, FormButtons, FormDialog }

pub view NewBill(family_id: Str, on.close) {
  <FormDialog title="What will have to be paid?" on.close={on.close()}>
    <form
      on.submit={
        ids = await Server.bills.add(family_id, form)
        toasts.show("Added {ids.size.with_noun("bill", "bills")}.", kind: :success)
        form.reset()
        on.close()
      }
    >
      <Field label="What it's for" name="title" placeholder="Rent" required autocomplete="off"/>
      <div class="field-row">
        <Field label="Amount ($)" name="amount" inputmode="decimal" required autocomplete="off"/>
        <Field
          label="Due date"
          name="due"
          type="date"
          min="{earliest_due(calendar.date)}"
          max="{latest_due(calendar.date)}"
          required
        />
      </div>
      <label>
        "Repeat"
        <select name="months" value="1">
          <option value="1">"Just once"</option>
          for months in 2..=12 {
            <option value="{months}">"Monthly, {months} bills in all"</option>
          }
        </select>
      </label>
      <p class="muted">"A bill can't be edited. If it's wrong, cancel it and add another."</p>
      <FormButtons submit="Add the bill" on.cancel={on.close()}/>
    </form>
  </FormDialog>
}

// The server says which of these to offer.
pub view BillButtons(family_id: Str, bill: ShownBill) {
  live about = "{bill.terms.title}, due {locale.date(bill.terms.due)}"
  var is_paying = false
  var is_cancelling = false

  if bill.may_cancel {
    <div class="row">
      if bill.may_pay {
        <button class="small" aria-label="Pay {@about}" on.click={@is_paying = true}>"Pay"</button>
      }
      <button class="small" aria-label="Cancel {@about}" on.click={@is_cancelling = true}>
        "Cancel"
      </button>
    </div>
  }
  if @is_paying {
    <NewPayment family_id={family_id} bill={bill} on.close={@is_paying = false}/>
  }
  if @is_cancelling {
    <FormDialog title="Cancel: {@about}" on.close={@is_cancelling = false}>
      <form
        key={bill.id}
        on.submit={
          await Server.bills.cancel(family_id, bill.id, form)
          form.reset()
          @is_cancelling = false
        }
      >
        <label>
          "Why is it cancelled?" <textarea name="reason" dir="auto" required></textarea>
        </label>
        <p class="muted">
          "The family can read this too. It can't be undone, and any payments stay."
        </p>
        <footer>
          <button type="button" on.click={@is_cancelling = false}>"Keep the bill"</button>
          <button class="danger">"Cancel the bill"</button>
        </footer>
      </form>
    </FormDialog>
  }
}

// The form's warnings need the whole sheet, which the to-do list doesn't have.
view NewPayment(family_id: Str, bill: ShownBill, on.close) {
  live sheet = Server.sheets.get(family_id)

  if @sheet is some(sheet) {
    <NewGoods budget={Budget(sheet)} paying={copy bill} on.close={on.close()}/>
  }
}
