test "a source can include anything but itself and what it's inside" {
  page = Lineage("page")
  nav = page.child("nav") else panic("nav is new")
  menu = nav.child("menu") else panic("menu is new")
  expect menu.url() == "menu" and menu.depth() == 2
  expect menu.child(each("page", "nav", "menu")) is none
  expect page.child("menu") is not none
}

// It was requested as "nav", passed through "login", and is now at "v2".
fn moved_nav() -> Lineage {
  nav = Lineage("page").child("nav") else panic("nav is new")
  nav.redirected("login")?.redirected("v2") else panic("both are new")
}

test "a redirected source is known by its first URL and its last" {
  nav = moved_nav()
  expect nav.url() == "v2" and nav.depth() == 1
  expect nav.child(each("page", "nav", "v2")) is none
  expect nav.child("login") is not none
}

test "a source can be redirected to anything but what it's inside" {
  menu = moved_nav().child("menu") else panic("menu is new")
  expect menu.redirected(each("page", "nav", "v2")) is none
  expect menu.redirected(each("menu", "login")) is not none
}
