test "a source can include anything but itself and what it's inside" {
  page = Lineage("page")
  nav = page.child("nav") else panic("nav is new")
  menu = nav.child("menu") else panic("menu is new")
  expect menu.url() == "menu" and menu.depth() == 2
  expect menu.child(each("page", "nav", "menu")) is none
  expect page.child("menu") is not none
}
