// The fields of a line, which the forms for entering and for correcting one share.
import editing { Draft }
import locale
import time
import ../../share/entries { Goods, Handover, Method }
import ../../share/money { Amount }
import ../../share/needs { Need, Quantity, Title }
import ../../share/shortfall { Effect }
import ../../src/sheets { ShownNeed }
import ../../src/shown_bills { ShownBill }
import ../../src/shown_lines { ShownLine }
import ./budget { Budget }
import ./calendar { today }
import ./form_parts { Field }
import ./line_words
import ./parts { Warnings, dollars }
import ./words { say }

// `correcting` is the line as it's saved, or none for a new one.
pub view GoodsFields(edit goods: Draft<Goods>, budget: Budget, correcting: ShownLine? = none) {
  live others = budget.outlook(without: correcting)
  live chosen = budget.needs.first_where(need => need.id == @goods.need_id.text())
  live chosen_bill = budget.bills.first_where(bill => bill.id == @goods.bill_id.text())
  live offered_bills = budget.bills.filter(bill => {
    bill.cancellation is none
      or bill.id == correcting?.entry.bill_id()
      or bill.id == @goods.bill_id.text()
  })

  // The field's text can't say this, since they may type just what was suggested.
  var has_own_quantity = correcting is not none

  // A choice suggests the rest, but leaves a description or a quantity that the caseworker wrote.
  fn suggest(title: Title, quantity: Quantity) {
    if not @has_own_quantity { @goods.quantity.set(quantity) }

    typed = @goods.title.text()
    was_suggested = budget.needs.any(other => other.essential.name == typed)
      or budget.bills.any(other => other.terms.title == typed)
    if typed.is_blank() or was_suggested { @goods.title.set(title) }
  }

  fn choose_need() {
    need = @chosen else return
    @goods.bill_id.set(none)
    suggest(need.essential.name, Quantity.of(need.to_find) else 1)
  }

  fn choose_bill() {
    bill = @chosen_bill else return
    @goods.need_id.set(none)
    suggest(bill.terms.title, 1)
    if @goods.origin.bought.value() is none and Amount.of(bill.unpaid) is some(unpaid) {
      @goods.origin.set(:bought(unpaid))
    }
  }

  <label>
    "Essential"
    <select value={edit @goods.need_id} on.change={choose_need()}>
      <option value="">"Something that isn't on the list"</option>
      for need in budget.needs { <option value={need.id}>{option_label(need)}</option> }
      // A move can bring a school bag to a family with no children.
      if need_of(correcting) is some(saved) and not budget.needs.any(need => need.id == saved.id) {
        <option value={saved.id}>"{saved.essential.name} (none needed)"</option>
      }
    </select>
  </label>
  if not @offered_bills.is_empty() {
    <label>
      "Or a bill"
      <select value={edit @goods.bill_id} on.change={choose_bill()}>
        <option value="">"Not toward a bill"</option>
        for bill in @offered_bills { <option value={bill.id}>{bill_label(bill)}</option> }
      </select>
    </label>
  }
  <Field label="Description" value={edit @goods.title} required/>
  <div class="field-row">
    <Field
      label="How many"
      inputmode="numeric"
      value={edit @goods.quantity}
      on.input={@has_own_quantity = true}
      required
    />
    <DateField date={edit @goods.date}/>
  </div>
  <fieldset class="choices side-by-side" aria-label="Where it came from">
    <label><input type="radio" value="bought" checked={edit @goods.origin}/>"Bought"</label>
    <label>
      <input
        type="radio"
        value="donated"
        checked={edit @goods.origin}
        on.change={@goods.bill_id.set(none)}
      />
      "Donated"
    </label>
  </fieldset>
  if @goods.origin.bought.is_on() {
    <div class="field-row">
      <Field label="Total cost ($)" inputmode="decimal" value={edit @goods.origin.bought} required/>
      <Field
        label={if @chosen_bill is none { "Shop" } else { "Paid to" }}
        value={edit @goods.source}
      />
    </div>
    if @chosen is some(need) and @goods.quantity.value() is some(quantity) {
      <p class="muted">
        "At the list price, that would be {dollars(need.essential.list_price * quantity)}."
      </p>
    }
    if @goods.origin.bought.value() is some(cost) and @goods.quantity.value() is some(quantity) {
      effect = Effect { cost, need_id: @chosen?.id, quantity, bill_id: @chosen_bill?.id }
      <Warnings used={@others.plus(effect).used_by(effect)}/>
    }
  } else if @goods.origin.value() == :donated {
    <Field label="Donor" value={edit @goods.source}/>
    <p class="muted">"A donation takes nothing from the allowance."</p>
  }
}

fn need_of(saved: ShownLine?) -> Need? {
  line = try saved
  :goods(goods) = line.entry else return none
  Need { id: try goods.need_id, essential: try line.essential }
}

fn option_label(need: ShownNeed) -> Text {
  var state: Text = if need.to_find == 0 { "covered" } else { "{need.to_find} to find" }
  if need.questioned > 0 { state.add(", {need.questioned} questioned") }
  "{need.essential.name} ({state})"
}

fn bill_label(bill: ShownBill) -> Text {
  state: Text = if bill.cancellation is none {
    "{dollars(bill.unpaid)} unpaid"
  } else {
    "cancelled"
  }

  "{bill.terms.title}, due {locale.date(bill.terms.due)} ({state})"
}

pub view HandoverFields(edit handover: Draft<Handover>) {
  <div class="field-row">
    <Field label="Amount ($)" inputmode="decimal" value={edit @handover.amount} required/>
    <DateField date={edit @handover.date}/>
  </div>
  <label>
    "Given as"
    <select value={edit @handover.method}>
      for method in Method.all {
        <option value={method.name}>{say(line_words.method(method))}</option>
      }
    </select>
  </label>
}

// Only the page knows the caseworker's time zone. The server takes any date that has come anywhere.
view DateField(edit date: Draft<time.Date>) {
  var latest = today()

  // The form may have been left open past midnight.
  <Field
    label="Date"
    type="date"
    max="{@latest}"
    value={edit @date}
    on.focus={@latest = today()}
    required
  />
}
