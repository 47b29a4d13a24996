// Choosing a receipt on the page, when the connection can't be relied on.
import test_tabs { BrowserTab, css }
import server/scenarios { becomes_true, wait }
import ./agency { Agency }
import ./lines { attempt }
import ./main { play }

with scenarios, test_tabs

const no_connection = "The server can't be reached. Please try again."

// Cam's screen, on which the only line is a bed that the family has confirmed.
data Desk { agency: Agency, id: Text, tab: BrowserTab }

fn Desk.new() -> Desk {
  agency = Agency.for_bills()
  id = agency.confirmed(agency.beds(1, :bought(140)))
  tab = agency.cam.open_tab("/families/{agency.family_id}")
  tab.click("All lines")
  Desk { agency, id, tab }
}

// Each file has its own name in it.
fn Desk.pick(self, name: Str) {
  @tab.add_file(name, "application/pdf", "%PDF-1.4 {name}".bytes)
  @tab.type(css("input[type=file]"), name)
}

fn Desk.fail_to_send(self, name: Str) {
  @tab.set_network(:offline)
  @pick(name)
  wait(1m)
  expect @tab.has_text(css(".line"), no_connection)
}

// The name in the receipt that the family opens.
fn Desk.saved(self) -> Text? {
  reply = @agency.amal.get("/receipts/{@agency.family_id}/{@id}")
  if reply.status() == 404 { return none }
  Text(try reply.body.utf8_lossy().strip_prefix("%PDF-1.4 "))
}

fn Desk.receipts_added(self) -> Int { @agency.line(@id).history.count(it => it.step is :attached) }

test "a file that's chosen after one has failed is sent straight away, in its place" {
  play(() => {
    desk = Desk()
    desk.fail_to_send("first.pdf")
    desk.tab.set_network(:ok)
    desk.pick("second.pdf")
    expect becomes_true(5s, () => desk.saved() == "second.pdf")
    expect not desk.tab.screen().contains(no_connection)
    wait(10m)
    expect desk.saved() == "second.pdf" and desk.receipts_added() == 1
  })
}

test "removing a file that failed twice leaves the receipt as it was" {
  play(() => {
    desk = Desk()
    desk.pick("good.pdf")
    expect becomes_true(5s, () => desk.saved() == "good.pdf")
    history = desk.agency.line(desk.id).history
    for _ in 0..2 { desk.fail_to_send("wrong.pdf") }

    desk.tab.set_network(:ok)
    desk.tab.click(css("button", text: "Remove"))
    wait(10m)
    expect desk.saved() == "good.pdf" and desk.agency.line(desk.id).history == history
    expect not desk.tab.screen().contains("wrong.pdf")
  })
}

test "a caseworker is told that a file wasn't saved if its line is accepted, on any screen" {
  screen = each("All lines", "To do")
  play(() => {
    desk = Desk()
    desk.pick("good.pdf")
    expect becomes_true(5s, () => desk.saved() == "good.pdf")
    desk.fail_to_send("wrong.pdf")
    desk.tab.set_network(:ok)
    desk.tab.click(screen)
    attempt(desk.agency, desk.agency.sue, desk.id, :accept)
    wait(10m)
    expect desk.tab.is_visible(
      "wrong.pdf wasn't saved, and Beds × 1 for Haddad can no longer take a receipt."
    )
    expect desk.saved() == "good.pdf"
  })
}

test "a file that arrives minutes late doesn't replace one that was chosen after it" {
  play(() => {
    desk = Desk()
    desk.tab.set_network(:late_request(5m))
    desk.pick("first.pdf")
    wait(1m)
    desk.pick("second.pdf")
    wait(10m)
    expect desk.saved() == "second.pdf" and desk.receipts_added() == 1
  })
}
