import test_tabs { role, wait }
import ../browsing { open_weekend }

with test_tabs

test "the keyboard can read how a load adds up" {
  tab = open_weekend()
  tab.press_in("Cy, riding in Tourer on leg 1", "tab")
  wait(1s)
  expect tab.texts(role(:tooltip)) == ["Crew 190 kg + leg fuel 22 kg + reserve 14 kg, of 300 kg"]
}
