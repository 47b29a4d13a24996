// Opening the page, and reading what it shows.
import test_tabs { BrowserTab, css, open_blank_tab }
import ../access { Part }
import ./agency { Agency }

pub fn sign_in_by_form(tab: BrowserTab, name: Str, password: Str) {
  tab.type("Email", "{name}@example.com")
  tab.type("Password", password)
  tab.click("Sign in")
}

pub fn open_in(zone: Str, name: Str) -> BrowserTab {
  tab = open_blank_tab(browser: "{name} in {zone}")
  tab.set_time_zone(zone)
  tab.visit("/")
  sign_in_by_form(tab, name, "a-password")
  tab
}

pub fn open_sheet(agency: Agency, part: Part) -> BrowserTab {
  agency.acting_as(part).open_tab("/families/{agency.family_id}")
}

pub fn open_lines(agency: Agency, part: Part) -> BrowserTab {
  tab = open_sheet(agency, part)
  tab.click("All lines")
  tab
}

pub fn open_bills(agency: Agency, part: Part) -> BrowserTab {
  tab = open_sheet(agency, part)
  tab.click("Bills")
  tab
}

// ## Reading

pub fn shown_free(tab: BrowserTab) -> Text { tab.texts(css(".headline strong")).join("") }

// The allowance, then what's spent, handed over, being checked, remaining, held back and free.
pub fn shown_sum(tab: BrowserTab) -> Text { tab.texts(css(".sum .amount")).join(" | ") }

// What's held back, kept for bills and free.
pub fn split(tab: BrowserTab) -> Text { tab.texts(css(".sum .amount"))[5..].join(" | ") }

pub fn shortness(tab: BrowserTab) -> List<Text> { tab.texts(css(".short")) }

// Each bill's name, due date, status and what's unpaid.
pub fn shown_bills(tab: BrowserTab) -> List<Text> {
  tab.texts(css(".bill :is(h3, .about, .standing > span)")).chunks(4).map(it => it.join(" | "))
}

pub fn asked(home: BrowserTab) -> List<Text> { home.texts(css("[role=tabpanel] hgroup > *")) }

pub fn reasons(home: BrowserTab) -> List<Text> { home.texts(css("dialog .choices label")) }
