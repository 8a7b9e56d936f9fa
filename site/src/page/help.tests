import test_tabs { open_tab, role }

with test_tabs

test "the help explains feeding, sowing, and the colors on the way to red" {
  tab = open_tab("/")
  tab.click("Help")
  for words_in_help in [
    "takes 5 figs from the nearest fig tree",
    "Feed the family that you're following",
    "Feed can't keep her in once she has started on the wall.",
    "Every 20th who stays",
    "pull it up",
    "Sow strangler figs",
    "Pink or lilac",
  ] {
    expect tab.has_text(role(:dialog), words_in_help)
  }
}
