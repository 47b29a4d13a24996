// The fields of a line, which the forms for entering and for correcting one share.
import editing { Draft }
import time
import ../../share/entries { Goods, Handover, Method }
import ../../share/needs { Quantity }
import ../../share/shortfall { Effect, Outlook }
import ../../src/sheets { ShownNeed }
import ./calendar { today }
import ./layout { Field }
import ./line_words
import ./parts { Warnings, dollars }
import ./words { say }

// `others` is the sheet without the line that's being written.
pub view GoodsFields(edit goods: Draft<Goods>, needs: List<ShownNeed>, others: Outlook) {
  live chosen = needs.first_where(need => need.id == @goods.need_id.text())

  // Choosing an essential suggests the rest, but leaves a description that the caseworker wrote.
  fn suggest() {
    need = @chosen else return
    typed = @goods.title.text()
    if not typed.is_blank() and not needs.any(other => other.essential.name == typed) { return }
    @goods.title.set(need.essential.name)
    @goods.quantity.set(Quantity.of(need.to_find) else 1)
  }

  <label>
    "Essential"
    <select value={edit @goods.need_id} on.change={suggest()}>
      <option value="">"Something that isn't on the list"</option>
      for need in needs { <option value={need.id}>{option_label(need)}</option> }
    </select>
  </label>
  <Field label="Description" value={edit @goods.title} required/>
  <div class="field-row">
    <Field label="How many" inputmode="numeric" value={edit @goods.quantity} required/>
    <DateField date={edit @goods.date}/>
  </div>
  <fieldset class="choices side-by-side" aria-label="Where it came from">
    <label><input type="radio" value="bought" checked={edit @goods.origin}/>"Bought"</label>
    <label><input type="radio" value="donated" checked={edit @goods.origin}/>"Donated"</label>
  </fieldset>
  if @goods.origin.bought.is_on() {
    <div class="field-row">
      <Field label="Total cost ($)" inputmode="decimal" value={edit @goods.origin.bought} required/>
      <Field label="Shop" value={edit @goods.source}/>
    </div>
    if @chosen is some(need) and @goods.quantity.value() is some(quantity) {
      <p class="muted">
        "At the list price, that would be {dollars(need.essential.list_price * quantity)}."
      </p>
    }
    if @goods.origin.bought.value() is some(cost) and @goods.quantity.value() is some(quantity) {
      effect = Effect { cost, need_id: @chosen?.id, quantity }
      <Warnings used={others.plus(effect).used_by(effect)}/>
    }
  } else if @goods.origin.value() == :donated {
    <Field label="Donor" value={edit @goods.source}/>
    <p class="muted">"A donation takes nothing from the allowance."</p>
  }
}

fn option_label(need: ShownNeed) -> Text {
  var state: Text = if need.to_find == 0 { "covered" } else { "{need.to_find} to find" }
  if need.questioned > 0 { state.add(", {need.questioned} questioned") }
  "{need.essential.name} ({state})"
}

pub view HandoverFields(edit handover: Draft<Handover>) {
  <div class="field-row">
    <Field label="Amount ($)" inputmode="decimal" value={edit @handover.amount} required/>
    <DateField date={edit @handover.date}/>
  </div>
  <label>
    "Given as"
    <select value={edit @handover.method}>
      for method in Method.all {
        <option value={method.name}>{say(line_words.method(method))}</option>
      }
    </select>
  </label>
}

// Only the page knows the caseworker's time zone. The server takes any date that has come anywhere.
view DateField(edit date: Draft<time.Date>) {
  var latest = today()

  // The form may have been left open past midnight.
  <Field
    label="Date"
    type="date"
    max="{@latest}"
    value={edit @date}
    on.focus={@latest = today()}
    required
  />
}
