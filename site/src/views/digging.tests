// Digging ravines, and laying ground over other ground.
import test_tabs { open_tab, role }
import ../helpers { draw, new_scene, pieces, place, refusal, turn_to_lap, verdict }

with test_tabs

test "a hill is laid on a new lap in one drag, and one Undo takes it all back" {
  set_time_limit(2m)
  tab = open_tab("/")
  new_scene(tab)
  turn_to_lap(tab, 2)
  tab.click(role(:button, "Hill"))
  draw(tab, [(200.0, 100.0), (260.0, 130.0)])
  hill = "Hill 200–260 at 100 to 130"
  expect pieces(tab) == ["Ground 0–200 at 100", "Ground 260–480 at 100", hill]
  place(tab, "Ground", [("From", 260), ("To", 320), ("Height", 130)])
  expect pieces(tab)
    == ["Ground 0–200 at 100", "Ground 320–480 at 100", hill, "Ground 260–320 at 130"]
  expect verdict(tab) == "He gets home."

  place(tab, "Ground", [("From", 203), ("To", 300), ("Height", 130)])
  expect refusal(tab) == "That would leave a piece of ground less than 6 wide."
  for _ in 0..2 { tab.click("Undo") }
  expect pieces(tab) == ["Ground 0–480 at 100"] and tab.is_disabled("Undo")
}
