import test_tabs { css, open_blank_tab, open_tab }
import ./rules/sizes { Cut }
import ./steps {
  chosen, copy_link, link_to, link_with, open_design, open_spec, type_cell, unread_design,
}

with test_tabs

test "a link opens the design in another browser, without losing the one that was there" {
  sender = open_tab("/")
  for control in ["V-neck", "Fir", "Moss"] { sender.click(control) }
  link = copy_link(sender)
  receiver = open_tab("/", browser: "colleague")
  receiver.click("Turtle")
  receiver.visit(link)
  expect ["V-neck", "Fir", "Moss"].all(it => receiver.attribute(it, "aria-pressed") == "true")
  receiver.click("Undo")
  receiver.reload()
  expect chosen(receiver, "Neckline") == "Turtle"
}

test "a design that a link replaced can be brought back once the link's tab is closed" {
  own = open_tab("/")
  for choice in ["Turtle", "Fir"] { own.click(choice) }
  open_design(Design { cut: Cut { neckline: :scoop } }).close()
  own.reload()
  expect chosen(own, "Neckline") == "Scoop"
  own.click("Classic, Turtle, Raglan")
  expect chosen(own, "Neckline") == "Turtle" and own.attribute("Fir", "aria-pressed") == "true"
}

test "a link sets aside neither the usual design nor the one that it carries, and says when it has set one aside" {
  set_time_limit(120s)
  tab = open_tab("/")
  for _ in 0..2 {
    tab.visit(link_to(Design { cut: Cut { neckline: :scoop } }))
    expect tab.is_visible("Opened the linked design.") and tab.count(css(".kept")) == 0
  }

  tab.visit(link_to(Design { cut: Cut { neckline: :turtle } }))
  expect tab.is_visible("Opened the linked design. Earlier ones are under “Set aside”.")
  expect tab.texts(css(".kept")) == ["Classic, Scoop, Raglan"]
}

test "a link sets aside a design that has nothing of its own but a spec" {
  set_time_limit(120s)
  tab = open_spec()
  type_cell(tab, :chest, "S", "76")
  tab.visit(link_with(`{"tolerance":2.0}`))
  expect tab.is_visible("The buyer's spec has 0 cells filled.")
  expect tab.texts(css(".kept")) == ["Classic, Crew, Raglan, buyer's spec"]
}

test "a link isn't opened if there's no room to set the design aside" {
  tab = open_tab("/")
  tab.click("Turtle")
  tab.set_storage_full(true)
  tab.visit(link_to(Design { cut: Cut { neckline: :scoop } }))
  expect tab.is_visible("There's no room to set your design aside, so the link wasn't opened.")
  expect chosen(tab, "Neckline") == "Turtle"
}

test "a link that's cut short or out of range is refused" {
  text = each(`{"cut":`, `{"tolerance":-1}`, `{"smallest":"l","largest":"s"}`)
  tab = open_tab(link_with(text))
  expect tab.is_visible("That link's design couldn't be read, so this is your own.")
  expect tab.count(css(".sizes button")) == 7
}

test "a link that's opened over an unreadable design says so" {
  tab = open_blank_tab()
  tab.store(:local, "design", "broken")
  tab.visit(link_to(Design { cut: Cut { neckline: :scoop } }))
  expect tab.is_visible("Opened the linked design. Your saved one couldn't be read.")
  expect chosen(tab, "Neckline") == "Scoop" and not tab.is_visible(unread_design)
}
