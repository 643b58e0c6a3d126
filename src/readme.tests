// Follows "Try it" in README.md, step by step.
import test_tabs { css, open_tab }
import server/scenarios { becomes_true, wait }
import ./helpers { check_answer, figures, join_by_form, sign_in_by_form, signed_in }
import ./main { play }

const pool_text = """
  ORB - Orbits
  ORB01 (A)
  What does LEO stand for?
  A. Low Earth orbit
  B. Lunar escape orbit
  C. Long elliptical orbit
  D. Last eclipse observed

  ANT - Antennas
  ANT01 (B)
  Which antenna is directional?
  A. Whip
  B. Yagi
  C. Ground plane
  D. Discone

  ANT02 (C)
  What is gain measured in?
  A. Ohms
  B. Watts
  C. Decibels
  D. Hertz
  """

test "the example in README.md gives the scores that it says" with scenarios, test_tabs {
  play(() => {
    tab = open_tab("/")
    sign_in_by_form(tab, "admin", "a-password")
    tab.click("Pool")
    tab.click("Import")
    tab.paste("Questions to import", pool_text)
    expect becomes_true(5s, () => tab.is_visible("Add 3 questions"))
    tab.click("Add 3 questions")

    tab.click("Sign out")
    join_by_form(tab, "ann")
    tab.click("Practice")
    for choice in ["Low Earth orbit", "Low Earth orbit", "Yagi", "Decibels", "Yagi"] {
      check_answer(tab, choice)
      wait(1s)
      tab.click("Next question")
    }

    tab.click("Progress")
    expect figures(tab) == ["1 of 2", "2 of 2", "2 of 2"]
    expect tab.is_visible("Passing depends on the draw")
    expect signed_in("admin").open_tab("/class").texts(css(".lowest, .highest")) == ["1", "2"]
  })
}
