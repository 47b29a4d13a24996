// Choosing a receipt on the page, when the connection can't be relied on.
import codec
import test_server { NetworkMode }
import test_tabs { BrowserTab, css }
import server/scenarios { becomes_true, wait }
import ./main { play }
import ./helpers/accounts { invited }
import ./helpers/agency { Agency, attempt }
import ./helpers/screens { open_lines }

with scenarios, test_tabs

const no_connection = "The server can't be reached. Please try again."

// Cam's screen, on which the only line is a bed that the family has confirmed.
data Desk { agency: Agency, id: Text, tab: BrowserTab }

fn Desk.new() -> Desk {
  agency = Agency.with_standard_list(allowance: 2_000)
  id = agency.confirmed(agency.beds(1, :bought(140)))
  tab = open_lines(agency, :caseworker)
  Desk { agency, id, tab }
}

// Each file has its own name in it.
fn Desk.pick(self, name: Str) {
  @tab.add_file(name, "application/pdf", "%PDF-1.4 {name}".bytes)
  @tab.type(css("input[type=file]"), name)
}

fn Desk.fail_to_send(self, name: Str) {
  @tab.set_network(:offline)
  @pick(name)
  wait(1m)
  expect @tab.has_text(css(".line"), no_connection)
}

// The name in the receipt that the family opens.
fn Desk.saved(self) -> Text? {
  reply = @agency.family.get("/receipts/{@agency.family_id}/{@id}")
  if reply.status() == 404 { return none }
  Text(try reply.body.utf8_lossy().strip_prefix("%PDF-1.4 "))
}

fn Desk.receipts_added(self) -> Int { @agency.line(@id).history.count(it => it.step is :attached) }

test "a file that's chosen after one has failed is sent straight away, in its place" {
  play(() => {
    desk = Desk()
    desk.fail_to_send("first.pdf")
    desk.tab.set_network(:ok)
    desk.pick("second.pdf")
    expect becomes_true(5s, () => desk.saved() == "second.pdf")
    expect not desk.tab.screen().contains(no_connection)
    wait(10m)
    expect desk.saved() == "second.pdf" and desk.receipts_added() == 1
  })
}

// A PNG of one pixel.
const photo =
  "iVBORw0KGgoAAAANSUhEUgAAAAEAAAABCAYAAAAfFcSJAAAADUlEQVR42mP8z8BQDwAEhQGAhKmMIQAAAABJRU5ErkJggg=="

test "a photo that failed is sent by Try again, and the family opens it just as it was" {
  play(() => {
    (desk, bytes) = (Desk(), codec.from_base64(photo) else panic("that's base64"))
    desk.tab.set_network(:offline)
    desk.tab.add_file("bed.png", "image/png", bytes)
    desk.tab.type(css("input[type=file]"), "bed.png")
    expect becomes_true(1m, () => desk.tab.has_text(css(".line"), no_connection))
    desk.tab.set_network(:ok)
    expect desk.press("Try again")
    expect becomes_true(15s, () => desk.tab.texts(css(".line button")) == ["Replace receipt"])

    reply = desk.agency.family.get("/receipts/{desk.agency.family_id}/{desk.id}")
    expect reply.header("content-type") == "image/png" and reply.bytes() == bytes
    expect desk.receipts_added() == 1 and desk.agency.line(desk.id).stage is :confirmed
  })
}

test "removing a file that failed twice leaves the receipt as it was" {
  play(() => {
    desk = Desk()
    desk.pick("good.pdf")
    expect becomes_true(5s, () => desk.saved() == "good.pdf")
    history = desk.agency.line(desk.id).history
    for _ in 0..2 { desk.fail_to_send("wrong.pdf") }

    desk.tab.set_network(:ok)
    desk.tab.click(css("button", text: "Remove"))
    wait(10m)
    expect desk.saved() == "good.pdf" and desk.agency.line(desk.id).history == history
    expect not desk.tab.screen().contains("wrong.pdf")
  })
}

test "a caseworker is told that a file wasn't saved if its line is accepted, on any screen" {
  screen = each("All lines", "To do")
  play(() => {
    desk = Desk()
    desk.pick("good.pdf")
    expect becomes_true(5s, () => desk.saved() == "good.pdf")
    desk.fail_to_send("wrong.pdf")
    desk.tab.set_network(:ok)
    desk.tab.click(screen)
    attempt(desk.agency, desk.agency.supervisor, desk.id, :accept)
    wait(10m)
    expect desk.tab.is_visible(
      "wrong.pdf wasn't saved, and you can no longer add a receipt to Beds × 1 for Haddad."
    )
    expect desk.saved() == "good.pdf"
  })
}

test "they're told too if the family is given to another caseworker" {
  play(() => {
    desk = Desk()
    desk.fail_to_send("bed.pdf")
    desk.tab.set_network(:ok)
    desk.tab.click("To do")
    desk.agency.give_to(invited("dee", :caseworker).1)
    expect becomes_true(2m, () => desk.tab.screen().contains("bed.pdf wasn't saved"))
    expect not desk.tab.screen().contains("That isn't one of your sheets.")
  })
}

test "a file that arrives minutes late doesn't replace one that was chosen after it" {
  play(() => {
    desk = Desk()
    desk.tab.set_network(:late_request(5m))
    desk.pick("first.pdf")
    wait(1m)
    desk.pick("second.pdf")
    wait(10m)
    expect desk.saved() == "second.pdf" and desk.receipts_added() == 1
  })
}

test "a file that's chosen while a slow one is on its way is the one that stays" {
  play(() => {
    desk = Desk()
    desk.tab.set_network(:late_request(5s))
    desk.pick("first.pdf")
    desk.pick("second.pdf")
    wait(1m)
    expect desk.saved() == "second.pdf" and not desk.tab.screen().contains(".pdf")
  })
}

test "a file that the server may have can't be removed, and isn't called unsaved" {
  play(() => {
    desk = Desk()
    desk.tab.set_network(:late_request(5m))
    desk.pick("slow.pdf")
    wait(2m)
    expect desk.tab.has_text(css(".line"), "slow.pdf: This may have been saved")
    expect desk.tab.texts(css(".line button")) == ["Add receipt", "Dismiss"]

    wait(5m)
    attempt(desk.agency, desk.agency.supervisor, desk.id, :accept)
    wait(1m)
    expect desk.tab.screen().contains("slow.pdf may not have been saved")
    expect desk.saved() == "slow.pdf"
  })
}

test "the doubt about one file doesn't pass to the next that's chosen" {
  play(() => {
    desk = Desk()
    desk.tab.set_network(:late_request(5m))
    desk.pick("slow.pdf")
    wait(2m)
    expect desk.tab.texts(css(".line button")) == ["Add receipt", "Dismiss"]
    desk.fail_to_send("next.pdf")
    expect desk.tab.texts(css(".line button")) == ["Add receipt", "Try again", "Remove"]
    wait(5m)
    expect desk.saved() == "slow.pdf"
  })
}

test "a caseworker is told that a file wasn't saved if its line is accepted while it's being sent" {
  fault = each(:offline, NetworkMode.late_request(5s))
  play(() => {
    desk = Desk()
    desk.tab.set_network(fault)
    desk.pick("late.pdf")
    attempt(desk.agency, desk.agency.supervisor, desk.id, :accept)
    desk.tab.set_network(:ok)
    wait(10m)
    expect desk.tab.screen().contains("late.pdf wasn't saved") and desk.saved() is none
  })
}

// ## Any presses, on any connection

type Act =
  | pick
  | pick_offline
  | pick_slow
  | pick_stalled
  | reconnect
  | wait_a_while
  | remove
  | cancel
  | try_again

fn file_name(number: Int) -> Text { "file-{number}.pdf" }

// Returns whether there was such a button.
fn Desk.press(self, label: Str) -> Bool {
  button = css(".line button", text: label)
  is_offered = @tab.is_visible(button)
  if is_offered { @tab.click(button) }
  is_offered
}

test "a receipt only changes to a later file that wasn't removed, and none is lost in silence" (
  acts: [Act; 19],  // so that the limit on steps in a row is never reached
) {
  set_time_limit(2m)
  play(() => {
    desk = Desk()
    var chosen = 0, saved = 0, removed: List<Int> = []
    var may_have_left = false   // Cancel can't call back a file that has left the device.
    var clear_at = Clock.now()  // when no file is still on its way
    for act in acts[..] + [Act.reconnect] + List.filled(4, Act.wait_a_while) {
      match act {
        :pick | :reconnect => desk.tab.set_network(:ok)
        :pick_offline => desk.tab.set_network(:offline, optional: true)
        :pick_slow => desk.tab.set_network(:late_request(5s), optional: true)
        :pick_stalled => desk.tab.set_network(:late_request(3m), optional: true)
        :wait_a_while => wait(2m)
        :remove => if desk.press("Remove") { removed.push(chosen) }
        :cancel => if not may_have_left and desk.press("Cancel") { removed.push(chosen) }
        :try_again => _ = desk.press("Try again")
      }

      if act is :pick | :pick_offline | :pick_slow | :pick_stalled {
        chosen += 1
        desk.pick(file_name(chosen))
        may_have_left = act is not :pick_offline
      }

      if act is :pick_slow | :pick_stalled { clear_at = Clock.now() + 6m }
      if act is :reconnect { may_have_left = true }
      if act is :pick and Clock.now() > clear_at {
        expect becomes_true(10s, () => desk.saved() == file_name(chosen))
      }

      if desk.saved() is some(name) {
        number = name.replace("file-", "").replace(".pdf", "").to_int() else panic("it's numbered")
        expect number >= saved and not removed.has(number)
        saved = number
      }

      card = desk.tab.texts(css(".line"))[0]
      for earlier in 1..chosen { expect not card.contains(file_name(earlier)) }
    }

    attempt(desk.agency, desk.agency.supervisor, desk.id, :accept)
    wait(1m)
    screen = desk.tab.screen()
    if saved == chosen or removed.has(chosen) {
      expect not screen.contains("wasn't saved")
    } else {
      expect screen.contains("{file_name(chosen)} wasn't saved")
        or screen.contains("{file_name(chosen)} may not have been saved")
    }
  })
}
