// The panel's words, buttons and questions.
import test_tabs { BrowserTab, css, role, wait }

// The animals moving, the animals set and the count written, as the panel shows them.
pub fn counts(tab: BrowserTab) -> (Int, Int, Int) {
  numbers = tab.texts(css(".count b")).filter_map(text => text.replace(",", "").to_int())
  (numbers[0], numbers[1], numbers[2])
}

pub fn is_new_lesson(tab: BrowserTab) -> Bool { tab.has_text(css(".caption"), "Each number") }

// Its tooltip has the same words.
pub fn fresh_button() -> Text { role(:button, "Fresh tablet") }

pub fn is_asking(tab: BrowserTab) -> Bool { tab.is_visible("Keep it") }

pub fn expect_one_click_is_enough(tab: BrowserTab) {
  tab.click("Call the teacher")
  wait(500ms)
  expect not is_new_lesson(tab)
  tab.click(fresh_button())
  wait(250ms)
  expect is_new_lesson(tab) and not is_asking(tab)
}

pub fn is_asking_to_tip(tab: BrowserTab) -> Bool { tab.is_visible("Tip the whole bowl?") }

pub fn expect_tipping_to_be_idle(tab: BrowserTab) {
  expect tab.attribute("Tip the bowl", "aria-disabled") == "true"
  tab.press_in("Tip the bowl", "enter")
  expect not is_asking_to_tip(tab)
}

pub fn water(tab: BrowserTab) -> Text { tab.texts(css(".water")).join("") }
