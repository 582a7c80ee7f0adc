import test_tabs { open_tab, wait }
import ./helpers {
  aim_at, aim_of, are_columns_empty, flash_and_skip, flash_at, lit_cups, look_from,
}

shared type FakeSpeaker { is_awake: Bool = false, heard: List<F64> = [] }

FakeSpeaker is Speaker {
  fn wake(edit self) { @is_awake = true }

  fn chime(edit self, hertz: F64) {
    if @is_awake { @heard.push(hertz) }
  }
}

with test_tabs, Speaker = FakeSpeaker {}

const scale = [
  ("R", 523.25),
  ("O", 587.33),
  ("Y", 659.25),
  ("G", 783.99),
  ("B", 880.0),
  ("I", 1046.5),
  ("V", 1174.66),
]

test "The Prism rings two notes, and red's is the lower" {
  tab = open_tab("/")
  flash_and_skip(tab)
  expect lit_cups(tab) == ["R"] and Speaker.heard == [523.25]
  flash_at(tab, 110, -135)
  expect Speaker.heard[1..] == [523.25, 1174.66]
}

test "each cup rings once as it lights, from red lowest to violet highest" {
  set_time_limit(120s)
  tab = open_tab("/")
  tab.click("The Sovereign")
  aim_at(tab, 356, 72)
  tab.click("Flash")
  for time in 0..=500 by 10 {
    tab.type("Time", "{time}")
    lit = lit_cups(tab)
    due = scale.filter(note => lit.has(note.0)).map(note => note.1)
    expect Speaker.heard.size == due.size and due.all(hertz => Speaker.heard.has(hertz))
  }

  expect Speaker.heard.size == 7
}

test "with Sound off, a flash doesn't even wake the speaker" {
  tab = open_tab("/")
  tab.click("Sound on")
  flash_at(tab, 110, -135)
  expect lit_cups(tab) == ["R", "V"] and not Speaker.is_awake and Speaker.heard.is_empty()
}

test "nothing rings once Sound is turned off, though the speaker is awake" {
  tab = open_tab("/")
  aim_at(tab, 110, -135)
  tab.click("Flash")
  tab.click("Sound on")
  tab.click("Skip to the end")
  expect lit_cups(tab) == ["R", "V"] and Speaker.is_awake and Speaker.heard.is_empty()
}

test "cups ring if Sound is turned on in mid-flash" {
  tab = open_tab("/")
  tab.click("Sound on")
  aim_at(tab, 110, -135)
  tab.click("Flash")
  tab.click("Sound off")
  tab.click("Skip to the end")
  expect Speaker.heard == [523.25, 1174.66]
}

type Press = flash | switch | skip

test "whatever has been pressed, a cup that lights rings exactly when Sound is on" {
  set_time_limit(120s)
  tab = open_tab("/")
  aim_at(tab, 124, -100)
  var has_sound = true
  for press in [each(Press.all), each(Press.all), each(Press.all), Press.skip] {
    (was_lit, notes_before) = (lit_cups(tab).size, Speaker.heard.size)
    match press {
      :flash => tab.click("Flash")
      :skip => if tab.is_enabled("Skip to the end") { tab.click("Skip to the end") }
      :switch => {
        tab.click(if has_sound { "Sound on" } else { "Sound off" })
        has_sound = not has_sound
      }
    }

    newly_lit = max(0, lit_cups(tab).size - was_lit)
    expect Speaker.heard.size - notes_before == (if has_sound { newly_lit } else { 0 })
  }
}

test "a winning lead fills no column, rings no cup and solves nothing, until Flash is pressed" {
  tab = open_tab("/")
  tab.set_frame_rate(10)

  // This wakes the speaker.
  tab.click("Flash")
  look_from(tab, "The Brilliant", "violet", 51)
  tab.click("facet 1, 21% along, at 1.0°")
  wait(30s)
  expect aim_of(tab) == (10, 2) and are_columns_empty(tab)
  expect Speaker.is_awake and Speaker.heard.is_empty() and lit_cups(tab).is_empty()
  expect tab.is_visible("0 of 9 stones solved")

  flash_and_skip(tab)
  expect Speaker.heard.size == 3 and tab.is_visible("The Brilliant, solved")
}

test "sound stays off after a reload" {
  tab = open_tab("/")
  tab.click("Sound on")
  tab.reload()
  expect tab.is_visible("Sound off")
}
