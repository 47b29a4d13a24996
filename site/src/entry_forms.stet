// The forms with which a caseworker writes a line.
import calls
import editing { Draft }
import icons { Icon }
import widgets/toasts
import ../../share/entries { Entry, Goods, Handover }
import ../../share/money { Amount }
import ../../src/lines
import ../../src/sheet { Figures }
import ../../src/sheets { ShownSheet }
import ../../src/shown_bills { ShownBill }
import ../../src/shown_lines { ShownLine }
import ./bill_forms { NewBill }
import ./budget { Budget }
import ./calendar { today }
import ./entry_fields { GoodsFields, HandoverFields }
import ./form_parts { FormButtons, FormDialog }
import ./parts { dollars }

type Form = goods | handover | bill

pub view EntryButtons(sheet: ShownSheet) {
  var open: Form? = none

  <button on.click={@open = :bill}><Icon name={icons.receipt_text}/>"Add a bill"</button>
  <button on.click={@open = :handover}><Icon name={icons.banknote}/>"Hand over money"</button>
  <button class="primary" on.click={@open = :goods}><Icon name={icons.plus}/>"Add an item"</button>
  if @open == :goods {
    <NewGoods budget={Budget(sheet)} on.close={@open = none}/>
  }
  if @open == :bill { <NewBill family_id={sheet.id} on.close={@open = none}/> }
  if @open == :handover { <NewHandover sheet={sheet} on.close={@open = none}/> }
}

// With `paying`, it starts as a payment of what's unpaid on that bill.
pub view NewGoods(budget: Budget, paying: ShownBill? = none, on.close) {
  var opened_on = today()
  var draft = Draft<Goods>.blank().preset((edit new) => {
    new.date.set(@opened_on)
    if paying is some(bill) {
      new.bill_id.set(bill.id)
      new.title.set(bill.terms.title)
      if Amount.of(bill.unpaid) is some(unpaid) { new.origin.set(:bought(unpaid)) }
    }
  })

  live title = if paying is none { "What was bought or donated?" } else { "What was paid?" }

  fn save(goods: Goods) { await enter(budget.family_id, :goods(goods)) }

  <FormDialog title={@title} on.close={on.close()}>
    <form
      edits={edit @draft}
      key={paying?.id else budget.family_id}
      on.submit={
        await save(form)
        form.reset()
        await on.close()
      }
    >
      <GoodsFields goods={edit @draft} budget={budget}/>
      <FormButtons submit="Add to the sheet" on.cancel={on.close()}/>
    </form>
  </FormDialog>
}

view NewHandover(sheet: ShownSheet, on.close) {
  var opened_on = today()
  var draft = Draft<Handover>.blank().preset((edit new) => new.date.set(@opened_on))

  fn save(handover: Handover) { await enter(sheet.id, :handover(handover)) }

  <FormDialog title="How much are you handing over?" on.close={on.close()}>
    <form
      edits={edit @draft}
      key={sheet.id}
      on.submit={
        await save(form)
        form.reset()
        on.close()
      }
    >
      <p class="muted">{what_is_free(sheet.figures)}</p>
      <HandoverFields handover={edit @draft}/>
      <FormButtons submit="Add to the sheet" on.cancel={on.close()}/>
    </form>
  </FormDialog>
}

fn what_is_free(figures: Figures) -> Text {
  (free, held_back) = (dollars(figures.free), dollars(figures.held_back))
  if not figures.has_bills {
    return "{free} is free, and {held_back} is held back for essentials."
  }

  kept = dollars(figures.kept_for_bills)
  "{free} is free, {held_back} is held back for essentials, and {kept} is kept for bills."
}

pub view Correction(line: ShownLine, budget: Budget, on.close) {
  live decision = calls.deciding_on(line.version)
  var draft = Draft.of(line.entry)

  <FormDialog title="Correct the line" on.close={on.close()}>
    <form
      edits={edit @draft}
      key={line.version.id}
      on.submit={
        await Server.lines.correct(@decision.seen, form)
        on.close()
      }
    >
      if @draft.goods.is_on() {
        <GoodsFields goods={edit @draft.goods} budget={budget} correcting={copy line}/>
      } else {
        <HandoverFields handover={edit @draft.handover}/>
      }
      <p class="muted">"The family will be asked to confirm it again."</p>
      <FormButtons submit="Save the correction" on.cancel={on.close()}/>
    </form>
  </FormDialog>
}

fn enter(family_id: Str, entry: Entry) {
  _ = await Server.lines.enter(family_id, entry)
  toasts.show("Added. The family can confirm it now.", kind: :success)
}
