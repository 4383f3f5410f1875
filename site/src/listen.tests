import test_tabs { css, open_tab }

with test_tabs

test "the sliders say where they've put the decoys" {
  tab = open_tab("/")
  expect tab.texts(css(".reading")) == ["same register", "same instrument", "same place"]
  tab.type("Pitch", "50")
  tab.type("Tone", "30")
  tab.type("Position", "80")
  expect tab.texts(css(".reading")) == ["12 semitones higher", "30% pluck", "80% right"]
  for choice in ["lower", "bell", "left"] { tab.click(choice) }
  expect tab.texts(css(".reading")) == ["12 semitones lower", "30% bell", "80% left"]
}

test "the ring opens with a slider, and closes when the tune is hidden again" {
  tab = open_tab("/")
  first_bead = css(".ring .tune g:first-of-type")
  tab.type("Tone", "100")
  expect tab.attribute(css(".ring > svg"), "aria-label") == "The tune and its decoys, 100% unwoven"

  // The tune starts on its lowest note, which lies 32 inside the ring's radius of 212.
  expect tab.attribute(first_bead, "transform") == "translate(0.0 -180.0) rotate(45)"

  tab.click("Hide it again")
  expect tab.attribute(first_bead, "transform") == "translate(0.0 -212.0) rotate(45)"
  expect tab.attribute(css(".ring > svg"), "aria-label")
    == "A braid of 28 beads that all look alike"
  expect tab.count(css(".bead")) == 28
}
