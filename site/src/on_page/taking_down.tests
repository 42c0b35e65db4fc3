// "Take down" and its question.
import random
import test_tabs { BrowserTab, css, wait }
import ../testing/buttons { is_new_lesson }
import ../testing/tabs { open_lesson }
import ../testing/walls { hang, key_of, label, labels, open_tablet, open_wall, take_down_button }

with test_tabs

test "a tablet can be taken down while the browser's storage is full" {
  set_time_limit(160m)
  tab = open_lesson()
  tab.set_gpu_drawing(false)
  for day in 1..=2 { hang(tab, day, day * 10) }

  tab.set_storage_full(true)
  expect open_wall(tab) == [label(20, 2), label(10, 1)]
  tab.click(take_down_button(1))
  tab.click("Take it down")
  expect labels(tab) == [label(10, 1)] and tab.stored_file(key_of(2)) is none
}

// Hangs tablets of 10, 20 and 30 head, in that order, and opens the wall.
fn open_wall_of_three() -> BrowserTab {
  tab = open_lesson()
  tab.set_gpu_drawing(false)
  for day in 1..=3 { hang(tab, day, day * 10) }

  expect open_wall(tab) == [label(30, 3), label(20, 2), label(10, 1)]
  tab
}

// It counts even if something lies over it.
fn is_asking_to_take_down(tab: BrowserTab) -> Bool { tab.is_visible("Take this tablet down?") }

fn lose_gpu_for_a_second(tab: BrowserTab) {
  tab.lose_gpu(missing_for: 1s)
  wait(4s)
}

test "the question goes with a lost GPU, and the next “Take down” asks about its own tablet" {
  set_time_limit(160m)
  tab = open_wall_of_three()
  tab.click(take_down_button(1))
  expect is_asking_to_take_down(tab)
  lose_gpu_for_a_second(tab)
  expect not is_asking_to_take_down(tab)
  expect labels(tab) == [label(30, 3), label(20, 2), label(10, 1)]

  tab.click(take_down_button(2))
  expect tab.is_focused("Leave it")
  tab.click("Take it down")
  expect labels(tab) == [label(30, 3), label(10, 1)]
  tab.click("Close")
  expect tab.count(css("dialog[open]")) == 0 and is_new_lesson(tab)
}

test "a question about an open tablet goes with a lost GPU too, as a no" {
  set_time_limit(160m)
  tab = open_wall_of_three()
  open_tablet(tab, 1)
  tab.click(css(".label button", text: "Take down"))
  expect is_asking_to_take_down(tab)
  lose_gpu_for_a_second(tab)
  for button in ["Back", "Close"] {
    tab.click(button)
    expect not is_asking_to_take_down(tab)
  }

  tab.reload()
  wait(125ms)
  expect open_wall(tab) == [label(30, 3), label(20, 2), label(10, 1)]
}

// After a lost GPU the wall is read again a tablet at a time, so one can be chosen before the open
// one is back. A test's tab reads them all at once, so here its file goes away for a while instead.
test "an open tablet that's slow to come back doesn't cover the question about another" {
  set_time_limit(160m)
  tab = open_wall_of_three()
  open_tablet(tab, 3)
  tab.store_file(key_of(1), none)
  expect labels(tab).size == 2
  tab.click(take_down_button(1))
  hang(tab, 1, 10)
  expect labels(tab).size == 3
  expect tab.count(css(".close-up")) == 0 and tab.is_focused("Leave it")
  tab.click("Take it down")
  expect labels(tab) == [label(20, 2), label(10, 1)]
}

// It's another tab that hangs or removes a tablet.
type Step = open | back | choose | yes | no | lose_gpu | hang | remove

// The wall as I understand it. A tablet is known by its day, which is also its count.
data Visit { hanging: List<Int>, opened: Int? = none, chosen: Int? = none }

fn Visit.next_steps(self) -> List<Step> {
  if @hanging.size < 3 { return [:hang] }
  if @chosen is not none { return [:yes, :no, :lose_gpu, :hang, :remove] }
  if @opened is not none { [:back, :choose, :choose, :lose_gpu, :remove] } else { [:open, :choose] }
}

// `place` picks a tablet, for the steps that need one.
fn Visit.take_step(edit self, tab: BrowserTab, step: Step, place: Int, new_day: Int) {
  day = @hanging[place - 1]
  match step {
    :open => {
      open_tablet(tab, place)
      @opened = day
    }
    :back => {
      tab.click("Back")
      @opened = none
    }
    :choose => {
      on_label = css(".label button", text: "Take down")
      tab.click(if @opened is none { take_down_button(place) } else { on_label })
      @chosen = @opened else day
    }
    :yes => {
      tab.click("Take it down")
      gone = @chosen.take()
      @hanging.retain(other => other != gone)
      @opened = none
    }
    :no => {
      tab.click("Leave it")
      @chosen = none
    }
    :lose_gpu => {
      lose_gpu_for_a_second(tab)
      @chosen = none
    }
    :hang => {
      hang(tab, new_day, new_day)
      @hanging.insert(0, new_day)
    }
    :remove => {
      tab.store_file(key_of(@hanging.remove(place - 1)), none)
      if @opened == day { @opened = none }
    }
  }
}

// A tab is slow to open, so this takes one long walk in place of many short ones.
test "whatever happens on the wall, a tablet only goes when I've just chosen it and said yes" {
  set_time_limit(160m)
  tab = open_lesson()
  tab.set_gpu_drawing(false)
  hang(tab, 1, 1)
  _ = open_wall(tab)
  var visit = Visit { hanging: [1] }, rng = random.new(1), newest = 1
  for _ in 0..80 {
    step = rng.choice(visit.next_steps()) else panic("there is always a step")
    if step == :hang { newest += 1 }
    visit.take_step(tab, step, 1 + rng.below(visit.hanging.size), newest)
    expect labels(tab).map(text => text.cut(' ').0.to_int() else 0) == visit.hanging
    expect is_asking_to_take_down(tab) == (visit.chosen is not none)
    expect (tab.count(css(".close-up")) == 1) == (visit.opened is not none)
  }
}
