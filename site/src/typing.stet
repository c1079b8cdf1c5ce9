// What the fields that take a figure have in common.
import browser
import widgets/toasts

// A mouse that's pressed on a slider, the chart or the table leaves the field that has the cursor,
// which enters its figure. A finger can work those without leaving it, so this does.
pub fn leave_field_by_touch(event: PointerEvent) {
  if not event.touch and not event.pen { return }
  touched = browser.event_of(event.handle)?.target?.as<Element>() else return
  if touched.closest("[type=range], #chart, .buyer-table") is none { return }
  field = document.active_element?.as<HTMLInputElement>() else return
  if field.type == "text" and not field.contains(touched) { leave(field) }
}

action leave(field: HTMLInputElement) {
  overlap if running

  field.blur()

  // Stet marks a field that it refuses, but doesn't say why if it was code that left it.
  await next_draw()
  if not field.validity.valid {
    label = field.closest("label")?.text_content else return
    toasts.show("{label}: {field.validation_message}", kind: :error)
  }
}
