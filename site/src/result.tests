import test_tabs { css }
import ./helpers/page { answer, names, open_page, result_rows, shown_drift }

with test_tabs

test "the result lists the children by their own speed, and its sums and points add up" {
  tab = open_page()
  for order in [[0, 1, 2, 3], [2, 0, 3, 1], [3, 2, 1, 0], [1, 3, 0, 2]] {
    said = order.map(lane => names(tab)[lane])
    answer(tab, order)
    rows = result_rows(tab)
    expect rows.map(row => row.name).sorted() == said.sorted()

    var pairs = 0
    for place, row in rows {
      expect row.floor == row.own + row.belt and row.seen == row.floor - shown_drift(tab)
      expect rows[..place].all(ahead => ahead.own.abs() > row.own.abs())
      said_place = said.find(row.name) else never
      mark = if said_place == place { "✓" } else { "✗" }
      expect row.said == "{["1st", "2nd", "3rd", "4th"][said_place]} {mark}"
      pairs += rows[..place].count(ahead => said[..said_place].has(ahead.name))
    }

    bonus = if rows[0].name == said[0] { 40 } else { 0 }
    expect tab.texts(css(".points")) == ["+{bonus + 10 * pairs}"]
    expect tab.has_text(css(".story"), "You had {pairs} of 6 pairs in order.")
    expect tab.has_text(css(".heading h2", showing: rows[0].name), rows[0].name)
    tab.click("Next race")
  }
}
