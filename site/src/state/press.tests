import test_tabs { BrowserTab, becomes_true, css, open_tab, wait }
import ../helpers {
  all_but_finish, click_at, color_at, open_form, print_the_first_cloth, printed_vine, saved_picture,
  stamp_and_skip, wishes,
}

with test_tabs

// Whether the vine is printed under an elephant on each side, counterclockwise from the bottom.
fn inked_sides(tab: BrowserTab) -> List<Bool> {
  [(8.0, 21.0), (29.0, 14.0), (22.0, 1.0), (1.0, 8.0)].map(
    ((x, y)) => color_at(tab, x, y) == printed_vine
  )
}

test "the block that closes the border starts the stamping, which goes around in order" {
  set_time_limit(2m)
  tab = open_tab("/")
  tab.set_frame_rate(5)
  all_but_finish(tab)
  expect not tab.is_visible("Stamping 28 blocks…")
  tab.click("Marigold, 4 long")
  expect tab.is_visible("Stamping 28 blocks…")
  wait(2500ms)
  expect inked_sides(tab) == [true, false, false, false]
  wait(3s)
  expect inked_sides(tab) == [true, true, true, false]
  expect becomes_true(5s, () => tab.is_visible("Rework the border"))
  expect inked_sides(tab) == [true, true, true, true]
  expect wishes(tab) == ["closed", "4 of 4", "10 of 10"]
  expect tab.name_of(css(".outcome .stars")) == "3 of 3 stars"
}

test "a print can't be changed until it's reworked, and is then stamped on request" {
  tab = open_tab("/")
  print_the_first_cloth(tab)
  for key in ["c", "ctrl+z"] { tab.press(key) }
  expect wishes(tab) == ["closed", "4 of 4", "10 of 10"] and tab.is_disabled("Clear")
  tab.click("Rework the border")
  click_at(tab, 8.0, 20.0)
  tab.click("Flip")
  stamp_and_skip(tab)
  expect tab.name_of(css(".outcome .stars")) == "2 of 3 stars"
  expect tab.has_text(css(".outcome"), "find room for 10 elephants marching one way")
}

test "a border that's closed by Undo or Redo waits to be stamped" {
  set_time_limit(2m)
  tab = open_tab("/")
  print_the_first_cloth(tab)
  tab.click("Rework the border")
  for (opener, closer) in [("Undo", "Redo"), ("Clear", "Undo")] {
    tab.click(opener)
    expect wishes(tab)[0] == "open" and not tab.is_visible("Stamp the cloth")
    tab.click(closer)
    expect wishes(tab)[0] == "closed" and tab.is_visible("Stamp the cloth")
  }
}

test "slow frames don't make the stamping skip blocks" {
  set_time_limit(2m)
  tab = open_tab("/")
  all_but_finish(tab)
  tab.set_frame_rate(1)
  tab.click("Marigold, 4 long")
  wait(10s)
  expect inked_sides(tab) == [true, false, false, false]
}

test "the vine is painted across a gap, and at once for someone who prefers less motion" {
  tab = open_tab("/")
  tab.set_reduced_motion(true)
  all_but_finish(tab)
  tab.click("Forward")
  tab.click("Sprig, 3 long")
  expect color_at(tab, 23.5, 20.0) == printed_vine
  expect wishes(tab) == ["closed", "3 of 4", "10 of 10"]
  expect tab.has_text(css(".outcome"), "A fine procession.")
}

test "a border of nothing but sprigs is stamped, and earns one star" {
  set_time_limit(2m)
  tab = open_tab("/")
  for side in ["bottom", "right", "top", "left"] {
    for control in [css(".on-{side}"), "Clear"] { tab.click(control) }
  }

  for (side, count) in [("bottom", 10), ("right", 7), ("top", 10), ("left", 7)] {
    tab.click(css(".on-{side}"))
    for _ in 0..count { tab.click("Sprig, 3 long") }
  }

  expect tab.is_visible("Stamping 34 blocks…")
  tab.click("Skip to the end")
  expect tab.name_of(css(".outcome .stars")) == "1 of 3 stars"
  expect tab.is_visible(
    "It closes, and it will do. The customer had hoped for four rosettes and 10 elephants marching one way."
  )
}

fn expect_picture(tab: BrowserTab, name: Str) {
  picture = saved_picture(tab)
  expect picture.name == name and tab.downloads().size == 1

  // A PNG's width and height follow its first 16 bytes.
  expect picture.body.be32(16) == 2400 and picture.body.be32(20) == 1800
}

test "a finished cloth can be saved as a picture" {
  tab = open_tab("/")
  print_the_first_cloth(tab)
  expect_picture(tab, "tray-cloth.png")
}

test "so can one that was made to measure, under its own name" {
  set_time_limit(3m)
  tab = open_tab("/")
  open_form(tab)
  tab.click("Take the order")
  while tab.is_enabled("Hint") { tab.click("Hint") }
  tab.click("Skip to the end")
  expect_picture(tab, "made-1-cloth.png")
}

test "the sound stays muted after a reload" {
  tab = open_tab("/")
  tab.click("Mute")
  tab.reload()
  expect tab.is_visible("Unmute")
}
