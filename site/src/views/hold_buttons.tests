import test_tabs { css, open_blank_tab }
import ../aiming { finger, on_button, plank, second_finger }
import ../helpers { FakeSpeaker, is_held, is_inside, open_bench, phone, resize, select }
import ../sound/playback { Speaker }

with test_tabs, Speaker = FakeSpeaker {}

test "a board has one Hold button, which is in the picture on any screen but a phone's" {
  tab = open_bench()
  width = each(390, 1280)
  tab.resize(width, 800)
  expect tab.is_visible(css(".holds button")) == (width == 390)
  expect tab.is_visible(css("#stage [aria-label='Hold board A']")) == (width == 1280)
}

test "on a phone, a tap on a button that fits a finger clamps one of the crowd's boards" {
  tab = open_bench()
  resize(tab, phone)
  tab.tap("The crowd")
  button = tab.bounding_box("Hold board B")
  expect min(button.width, button.height) >= 24.0
  tab.tap("Hold board B")
  expect tab.count(css("#board-b .clamp")) == 1 and tab.count(css("#board-a .clamp")) == 0
  tab.tap("Let go of board B")
  expect tab.count(css(".clamp")) == 0
}

test "on a phone, each board of any table has its own button, in sight and clear of the pieces" {
  set_time_limit(120s)
  tab = open_blank_tab()
  tab.add_touch_screen()
  resize(tab, phone)
  twelve = "120%20".repeat(12)

  // The smallest, the widest and the tallest, and one that gets a gap in its letters.
  arrangement = each("[]", "[{twelve}][][][][]", "[[[[[{twelve}]]]]]", "[60[70[80]]][90]")
  tab.visit("/?table={arrangement}")
  if arrangement.contains("90") {
    select(tab, "Board B")
    tab.press("delete")
  }

  pieces = tab.bounding_boxes(css("#stage :is(.art, .letter)"))
  for letter in tab.texts(css("#stage .letter")) {
    button = tab.bounding_box("Hold board {letter}")
    expect min(button.width, button.height) >= 24.0 and phone.shows(button)
    expect not pieces.any(it => it.overlaps(button))
    tab.tap("Hold board {letter}")
    expect tab.texts(css("[id^=board-]:has(.clamp) .letter")) == [letter]
    expect phone.shows(tab.bounding_box(css("#stage")))
    expect is_inside(button, tab.bounding_box(css(".holds")))
    tab.tap("Let go of board {letter}")
    expect tab.count(css(".clamp")) == 0
  }
}

test "a phone's Hold button takes a tap while another finger is on the board" {
  tab = open_bench()
  resize(tab, phone)
  finger.press(tab, plank)
  second_finger.tap(tab, on_button("Hold board A"))
  finger.lift(tab)
  expect is_held(tab)
}

test "a phone's Hold button takes a mouse or a key, and ignores a finger that slides off" {
  tab = open_bench()
  resize(tab, phone)
  button = on_button("Hold board A")
  finger.drag_and_drop(tab, button, button.moved(right: 130.0))
  expect not is_held(tab)
  tab.click("Hold board A")
  tab.press_in("Let go of board A", "enter")
  expect not is_held(tab)
  tab.key_down("right")
  expect is_held(tab)
}
