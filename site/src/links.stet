// Carries a design to someone else in a link.
import browser
import json
import router
import widgets/toasts
import ./rules/design { Design }
import ./studio

pub action copy_link() {
  skip if running

  link = "{window.location.origin}/?design={json.encode(studio.design).percent_encode()}"
  if await Clipboard.write(link) {
    toasts.show("Copied a link to this design.", kind: :success)
  } else {
    toasts.show("This browser wouldn't copy the link.", kind: :error)
  }
}

task open_linked_design {
  text = router.query("design") else return
  was_unreadable = studio.is_design_unreadable
  if json.try_decode<Design>(text) is some(linked) {
    if studio.replace_work(:linked_design(linked)) { say_opened(was_unreadable) }
  } else if was_unreadable {
    toasts.show("That link's design couldn't be read.", kind: :error)
  } else {
    toasts.show("That link's design couldn't be read, so this is your own.", kind: :error)
  }

  // If the link stayed in the address, a reload would wipe out any changes made since.
  router.replace("/")
}

fn say_opened(was_unreadable: Bool) {
  if was_unreadable {
    toasts.show("Opened the linked design. Your saved one couldn't be read.", kind: :warning)
  } else if studio.set_aside.is_empty() {
    toasts.show("Opened the linked design.")
  } else {
    toasts.show("Opened the linked design. Earlier ones are under “Set aside”.")
  }
}
