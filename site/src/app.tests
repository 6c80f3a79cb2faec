import test_tabs { BrowserTab, css, open_tab, role, wait }
import ./playing { choose, enter_town, freeze_at, grades_next_time, picture, wait_for_tick }
import ./solids/solid { Solid }

with test_tabs

// The rug and the table each want just that, so it lights their chalk.
const one_piece_in_view =
  "The square, where the slice has 1 piece and no holes, and the chalk is lit"

test "the page opens on a town that floats in the dark" {
  tab = open_tab("/")
  tab.resize(1280, 800)
  wait(100ms)
  expect tab.color_at(css("canvas"), 5.0, 5.0).a == 0
  expect tab.color_at(css("canvas"), 5.0, 795.0).a > 0
}

test "entering the town offers the oval rug" {
  expect enter_town().texts(css("h2")) == ["An oval rug"]
}

test "a key, the button or the picture freezes the visitor, which is then revealed" {
  tab = enter_town()
  tab.click("Call the visitor")
  wait_for_tick(60)
  expect picture(tab) == one_piece_in_view
  match each(0..5) {
    0 => tab.key_down("space")
    1 => tab.press("enter")
    2 => tab.click("Freeze")
    3 => tab.fire_event("Freeze", "click")
    else => tab.click(css("canvas"))
  }

  wait(1.5s)
  expect tab.is_visible("It was a finger.") and tab.is_focused("Try again")
}

test "a press before the visitor arrives doesn't waste the attempt" {
  tab = enter_town()
  tab.click("Call the visitor")
  tab.press("space")
  tab.click("Freeze")
  wait(1s)
  expect picture(tab) == "The square, where the slice has no pieces and no holes"
}

test "nor does letting go of that press once it has arrived" {
  tab = enter_town()
  tab.click("Call the visitor")
  wait(1.4s)
  tab.hover("Freeze")
  tab.pointer_down()
  wait(400ms)
  tab.pointer_up()
  expect picture(tab) == one_piece_in_view
}

type Control = space | enter | button | picture | finger_on_button | finger_on_picture

fn hold(tab: BrowserTab, control: Control, time: Duration) {
  target = if control is :button | :finger_on_button { "Freeze" } else { css("canvas") }
  match control {
    :space | :enter => {
      tab.key_down(control.name)
      wait(time)
      tab.key_repeat(control.name)
      tab.key_up(control.name)
    }
    :button | :picture => {
      tab.hover(target)
      tab.pointer_down()
      wait(time)
      tab.pointer_up()
    }
    :finger_on_button | :finger_on_picture => {
      tab.finger_down(target, 20.0, 20.0)
      wait(time)
      tab.finger_up()
    }
  }
}

test "however a press is made, only the moment at which it begins counts" {
  set_time_limit(2m)
  tab = enter_town()
  choose(tab, "A hexagonal table")
  tab.click("Call the visitor")
  has_arrived = each(false, true)
  if has_arrived { wait_for_tick(120) } else { wait(1.4s) }

  // The longer hold lasts until the reveal's buttons have come.
  hold(tab, each(Control.all), each(400ms, 2s))
  if has_arrived {
    expect tab.is_visible("3.00 s early")
  } else {
    expect picture(tab) == one_piece_in_view
  }
}

test "pressing twice doesn't skip the reveal" {
  tab = enter_town()
  tab.click("Call the visitor")
  wait_for_tick(60)
  tab.press("space")
  wait(300ms)
  tab.press("space")
  wait(1.5s)
  expect tab.is_visible("It was a finger.")
}

test "however it's pressed, and however often, one slice is saved" {
  tab = enter_town()
  choose(tab, "A hexagonal table")
  tab.click("Call the visitor")
  tab.press("space")
  wait_for_tick(120)
  match each(0..4) {
    0 => {
      tab.key_down("space")
      tab.key_repeat("space")
      tab.key_up("space")
    }
    1 => tab.press("enter")
    2 => tab.click("Freeze")
    else => tab.double_click(css("canvas"))
  }

  for _ in 0..3 {
    wait(200ms)
    tab.click(css("canvas"))
  }

  expect grades_next_time() == ["☆☆☆ 24%"]
}

test "the solid isn't named until its attempt has ended, and a miss saves nothing" {
  tab = enter_town()
  tab.set_frame_rate(10)
  always(
    () => not Solid.all.any(solid => tab.screen().contains(solid.title)),
    () => {
      choose(tab, "A pair of wheels")
      tab.click("Call the visitor")
      wait_for_tick(590)
    },
  )

  wait(2s)
  expect tab.screen().contains(Solid.ring.title) and grades_next_time().is_empty()
}

test "a visitor that's never frozen is revealed all the same" {
  tab = enter_town()
  tab.click("Call the visitor")
  wait_for_tick(600)
  wait(1.5s)
  expect tab.is_visible("It was a finger.")
  tab.click("Skip for now")
  expect tab.is_visible("A hexagonal table")
}

test "the sound can be turned off, and stays off" {
  tab = open_tab("/")
  expect tab.attribute("Sound", "aria-pressed") == "true"
  tab.click("Sound")
  tab.reload()
  expect tab.attribute("Sound", "aria-pressed") == "false"
}

test "a keyboard can turn the sound on during a pass, and still has its press" {
  tab = enter_town()
  tab.click("Call the visitor")
  wait_for_tick(60)
  tab.press_in("Sound", "enter")
  expect tab.attribute(role(:button, "Sound"), "aria-pressed") == "true"
  expect tab.is_visible("Freeze")
}

test "a round plays through with the sound on" {
  set_time_limit(2m)
  tab = enter_town()
  tab.click("Sound")
  choose(tab, "A sheep pen")
  freeze_at(tab, 285)
  expect tab.is_visible("Accepted") and tab.is_visible("It was a teacup.")
}

test "a pass waits while its tab is hidden" {
  tab = enter_town()
  tab.click("Call the visitor")
  wait_for_tick(60)
  tab.hide()
  wait(1m)
  tab.show()
  wait(200ms)
  expect picture(tab) == one_piece_in_view
}

test "every screen fits a small phone, with its main button in sight" {
  set_time_limit(2m)
  tab = open_tab("/")
  tab.set_frame_rate(10)
  tab.resize(340, 600)
  for button in ["Enter the town", "Call the visitor", "Freeze", "Try again"] {
    box = tab.bounding_box(button)
    expect box.y + box.height <= 600.0 and not tab.overflows_horizontally(css("html"))
    expect not tab.overflows_horizontally(css(".panel"))
    tab.click(button)
    wait(2.5s)
  }
}

test "random clicks and keys never break the page" {
  set_time_limit(2m)
  tab = enter_town()
  for _ in 0..6 {
    tab.run_random_steps(8)
    wait(2s)
  }

  expect tab.is_visible(css("canvas"))
}
