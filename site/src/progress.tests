import test_tabs { css, wait }
import ./helpers/page { answer, open_page, pick }
import ./helpers/samples { sample_rounds }

with test_tabs

test "the strip marks each race, and adds up the points" {
  tab = open_page(rounds: sample_rounds())
  expect tab.texts(css(".progress li")) == ["★", "✓", "✗", "✗", "5", "6", "7", "8"]
  expect tab.texts(css(".progress [aria-current]")) == ["5"]
  expect tab.texts(css(".score")) == ["220 points"]
}

test "the score doesn't give the result away before the finish" {
  tab = open_page(rounds: sample_rounds())
  pick(tab, [0, 1, 2])
  tab.click("Stop the belts")
  wait(1s)
  expect tab.texts(css(".progress li"))[4] == "5" and tab.texts(css(".score")) == ["220 points"]
  tab.click("Skip")
  won = tab.texts(css(".points"))[0].to_int() else never
  expect tab.texts(css(".progress li"))[4] != "5"
  expect tab.texts(css(".score")) == ["{220 + won} points"]
}

test "a reload during the race doesn't take the answer back" {
  tab = open_page()
  pick(tab, [0, 1, 2])
  tab.click("Stop the belts")
  tab.reload()
  expect tab.texts(css(".progress [aria-current]")) == ["2"]
}

test "races that are played in two tabs at once all count" {
  (one, other) = (open_page(), open_page())
  pick(one, [0, 1, 2])
  pick(other, [3, 2, 1])
  for step in ["Stop the belts", "Skip", "Next race"] {
    one.click(step)
    other.click(step)
  }

  expect one.texts(css(".progress [aria-current]")) == ["3"]
  expect other.texts(css(".progress")) == one.texts(css(".progress"))
}

test "the game goes on when nothing can be saved" {
  tab = open_page()
  tab.set_storage_full(true)
  for _ in 0..2 {
    answer(tab, [0, 1, 2, 3])
    tab.click("Next race")
  }

  expect tab.texts(css(".progress [aria-current]")) == ["3"]
}

test "a damaged journal gives a fresh start" {
  tab = open_page(saved_texts: [("journal", `{"trip":[{"race":7}]}`)])
  expect tab.texts(css(".progress [aria-current]")) == ["1"]
}
