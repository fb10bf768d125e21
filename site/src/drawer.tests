import test_tabs { open_tab }
import ./playing { drawer }

test "the drawer says so when all of one kind have left" with test_tabs {
  tab = open_tab("/?deal=1&with=friend&moves=Ada,Edna,Ingrid,Khalid,Midge,Otis")
  expect tab.is_visible("The lids have all left.") and not tab.is_visible("The tubs have all left.")
  expect drawer(tab) == ["Dot", "Hugo", "Jarvis", "Norma", "Pearl", "Tubitha"]
}
