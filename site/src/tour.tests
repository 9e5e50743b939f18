// The page's words and figures, as a new player meets them in the flight of 2027-01-09. Its first
// race has Gita, Ada, Cleo and Bisi, from the top.
import test_tabs { BrowserTab, css, wait }
import ./helpers/canvas { picture_in }
import ./helpers/page {
  answer, click_at, clock_at, link, listed_picks, mouse_screen, noon, open_page, play,
}
import ./helpers/samples { day, flown }
import ./round { Round }

with test_tabs
with Clock = clock_at(noon)

const laptop = mouse_screen(1366, 768)

fn open_flight() -> BrowserTab {
  open_page(address: link, screen: laptop, wants_less_motion: true)
}

fn press_all(tab: BrowserTab, keys: [Str]) {
  for key in keys { tab.press(key) }
}

fn tags(tab: BrowserTab) -> List<Text> { tab.texts(css(".tag")) }

fn right_answers() -> List<Round> { flown(day("2027-01-09"), "★★★★★★★★") }

test "the prompts and the tags follow a race from the first pick to the result" {
  tab = open_flight()
  press_all(tab, ["4", "3"])
  expect tab.texts(css(".prompt")) == ["Which of the other two is faster?"]
  tab.press("1")
  expect tab.texts(css(".prompt")) == ["Drag to change the order, or stop the belts."]
  tab.click("Stop the belts")
  expect tab.texts(css("[aria-label='Your ranking'] h2")) == ["Now for real"]
  expect tags(tab) == ["Gita 3rd", "Ada 4th", "Cleo 2nd", "Bisi 1st"]
  wait(6s)
  expect tags(tab) == ["Gita your 3rd", "Ada your 4th", "Cleo your 2nd", "Bisi your 1st"]
  expect tab.texts(css("[aria-label='Result'] h2, .points"))
    == ["Bisi wins. You spotted her!", "+90"]
}

// Wins 90 points in the first race, and ranks the second from the top down.
fn open_on_second_result() -> BrowserTab {
  tab = open_flight()
  answer(tab, [3, 2, 0, 1])
  tab.click("Next race")
  answer(tab, [0, 1, 2, 3])
  tab
}

fn empty_bars(tab: BrowserTab) -> List<Text> {
  tab.texts(css("li:has(.fill[style*='width: 0%']) .portrait"))
}

test "in a replay, a child who seems to go backward has an empty bar" {
  tab = open_on_second_result()
  tab.click("Replay")
  expect tab.texts(css(".panel li")) == ["Bisi 11.00", "Dita 10.00", "Ada 6.00", "Emi -1.00"]
  expect empty_bars(tab) == ["Emi"]
  expect tab.attribute(css("li:last-child .notch"), "style") == "left: 38%;"
  tab.type("Share to subtract", "150")
  expect tab.texts(css(".seeming")) == ["-1.00", "4.00", "3.00", "8.00"]
  expect empty_bars(tab) == ["Bisi"]
}

test "a screen reader hears whose races the strip has, and how each went" {
  tab = open_on_second_result()
  tab.click("Next race")
  play(tab, right_answers()[2..3])
  expect tab.texts(css(".score")) == ["210 points"]
  expect tab.name_of(css(".progress ol")) == "This flight’s races"
  expect [1, 2, 3].map(race => tab.name_of(css(".progress li:nth-child({race})")))
    == ["Race 1: winner spotted", "Race 2: winner missed", "Race 3: perfect order"]
  tab.click("Back to my trip")
  expect tab.name_of(css(".progress ol")) == "This trip’s races"
}

test "How to play gives the game's numbers, and keys do nothing behind it or My flights" {
  tab = open_flight()
  tab.click("Bisi")
  tab.click("How to play")
  for words in ["40 points for the winner", "10 for each pair", "last 16 races", "latest 60."] {
    expect tab.has_text(css("dialog"), words)
  }

  for key in ["1", "c", "p"] {
    tab.press(key)
    expect listed_picks(tab) == ["Bisi"] and tab.texts(css(".call")) == ["Paused"]
  }

  tab.click("Back to the race")
  tab.click("My flights")
  expect tab.has_text(css("dialog"), "You haven’t finished a flight yet.")
  tab.press("2")
  expect listed_picks(tab) == ["Bisi"]
}

test "a race outlasts a change of window, and a click beside the lanes picks nobody" {
  set_time_limit(120s)
  tab = open_flight()
  for name in ["Bisi", "Cleo"] { tab.click(name) }
  for (width, height) in [(375, 667), (667, 375), (1366, 768)] {
    tab.resize(width, height)
    expect picture_in(tab).look_at_all().map(look => look.child) == [:gita, :ada, :cleo, :bisi]
    expect tags(tab) == ["Gita", "Ada", "Cleo 2nd", "Bisi 1st"] and tab.is_visible("Paused")
  }

  tab.press("c")

  // These are the windows, the player's own belt, and the floor below Gita's panel.
  for down in [130.0, 640.0] {
    click_at(tab, 900.0, down)
    expect listed_picks(tab) == []
  }

  click_at(tab, 900.0, 290.0)
  expect listed_picks(tab) == ["Ada"]
}

// Gets seven races right, and only the winner of the eighth.
fn open_on_pass() -> BrowserTab {
  tab = open_flight()
  play(tab, right_answers()[..7])
  for button in ["Hope", "Cleo", "Emi", "Stop the belts", "Skip", "Get your boarding pass"] {
    tab.click(button)
  }

  tab
}

// Stet's tabs can't refuse the clipboard, so test/clipboard.mjs goes on from here.
test "a flight's pass gives its cabin, points, winners and eye" {
  set_time_limit(120s)
  tab = open_on_pass()
  expect tab.texts(css(".pass h2, .pass dd")) == ["First class", "770 of 800", "8 of 8", "100%"]
  expect tab.is_visible("You’ve landed")
}

fn titles(tab: BrowserTab, chart: Str) -> List<Text> {
  List.filled_by(
    tab.count(css("{chart} circle")),
    index => tab.name_of(css("{chart} circle:nth-of-type({index + 1})")),
  )
}

test "each mark in My flights has a title, and a flight with no figure has no mark for the eye" {
  set_time_limit(120s)
  tab = open_on_pass()
  tab.visit("/?flight=2027-01-08")
  for _ in 0..8 { press_all(tab, ["1", "2", "3", "enter", "s", "enter"]) }
  expect tab.texts(css(".pass h2, .pass dd")) == ["Standby", "280 of 800", "2 of 8", "–"]
  tab.click(css(".panel button", text: "My flights"))
  expect titles(tab, "#points-chart") == ["2027-01-09: 770 points", "2027-01-08: 280 points"]
  expect titles(tab, "#eye-chart") == ["2027-01-09: 100%, likely 90–105%"]
}
