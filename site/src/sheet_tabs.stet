// The body of a sheet: the lines that are waiting for this person, the essentials, the bills, and
// every line.
import widgets/tabs
import ../../src/sheets { ShownSheet }
import ./bill_card { BillCard }
import ./bill_forms { BillButtons }
import ./line_card { LineCards }
import ./line_words
import ./need_views { Essentials }
import ./words { say }

type Tab = for_you | essentials | bills | lines

pub view SheetTabs(sheet: ShownSheet) {
  live waiting = sheet.lines.count(line => line.is_my_turn)
  live missing = sheet.needs.count(need => need.missing > 0)
  live unpaid = sheet.bills.count(bill => bill.unpaid > 0)
  var chosen: Tab = if @waiting > 0 { :for_you } else { :essentials }

  <div class="stack">
    <tabs.Tabs
      id="sheet"
      aria-label={sheet.details.name}
      items={Tab.all.filter(tab => tab is not :bills or sheet.figures.has_bills)}
      selected={@chosen}
      on.select={@chosen = value}
    >
      view label(tab) {
        match tab {
          :for_you => <TabLabel name={say(:for_you)} count={@waiting}/>
          :essentials => <TabLabel name={say(:essentials)} count={@missing}/>
          :bills => <TabLabel name={say(:bills)} count={@unpaid}/>
          :lines => <TabLabel name={say(:all_lines)} count={0}/>
        }
      }
    </tabs.Tabs>
    <tabs.Panel id="sheet" class="stack">
      match @chosen {
        :for_you => <ForYou sheet={sheet}/>
        :essentials => <Essentials sheet={sheet}/>
        :bills => <Bills sheet={sheet}/>
        :lines => <AllLines sheet={sheet}/>
      }
    </tabs.Panel>
  </div>
}

view TabLabel(name: Str, count: Int) {
  {name}
  if count > 0 {
    <span class="badge warning" aria-hidden="true">"{count}"</span>
  }
}

// A line stays in its place once it has been dealt with, so that the person sees what they
// did and can put a slip right.
view ForYou(sheet: ShownSheet) {
  var were_waiting = Set<Text>()
  live shown = sheet.lines.filter(line => line.is_my_turn or @were_waiting.has(line.version.id))

  task remember {
    restart on sheet

    for line in sheet.lines {
      if line.is_my_turn { _ = @were_waiting.add(line.version.id) }
    }
  }

  if sheet.part is :family and not @shown.is_empty() {
    (heading, hint) = line_words.asking(@shown.map(line => copy line.entry))
    <hgroup><h2>{say(heading)}</h2><p>{say(hint)}</p></hgroup>
  }
  <LineCards sheet={sheet} lines={@shown}/>
  if not sheet.lines.any(line => line.is_my_turn) {
    <p class="empty" role="status">{say(:nothing_for_you)}</p>
  }
}

view Bills(sheet: ShownSheet) {
  <ul class="lines">
    for bill in sheet.bills {
      <BillCard bill={bill}><BillButtons family_id={sheet.id} bill={bill}/></BillCard>
    }
  </ul>
}

view AllLines(sheet: ShownSheet) {
  <LineCards sheet={sheet} lines={sheet.lines.reversed()}/>
  if sheet.lines.is_empty() { <p class="empty">{say(:no_lines)}</p> }
}
