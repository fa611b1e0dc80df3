// Reading and measuring the forms that reserve, plan and switch.
import test_tabs { BoundingBox, BrowserTab, css }
import server/scenarios { wait }

// One column of what's shown before saving.
pub fn shown(tab: BrowserTab, column: Str) -> List<Text> {
  tab.texts(css("td.planned-{column}"))
    .map(text => text.replace(", 2027", "").replace("Week of ", ""))
}

// Whether all of it is inside the box.
pub fn is_inside(tab: BrowserTab, target: Str, box: BoundingBox) -> Bool {
  BoundingBox { x, y, width, height } = tab.bounding_box(target)
  x >= box.x and x + width <= box.x + box.width and y >= box.y and y + height <= box.y + box.height
}

// The form has just been opened, with 18 chapters, in a window that's 800 high.
pub fn check_buttons_stay_in_view(tab: BrowserTab, width: Int, accept: Str, fields: [Str]) {
  (dialog, body) = (tab.bounding_box(css("dialog")), tab.bounding_box(css(".form-body")))
  expect is_inside(tab, css("dialog"), BoundingBox { x: 0, y: 0, width: F64(width), height: 800 })
  expect not tab.overflows_horizontally(css(".form-body")) and tab.count(css("td.planned")) == 18
  rows = List.filled_by(18, at => css(".plan-preview tbody tr:nth-child({at + 1})"))
  for target in fields.map(field => Text(field)) + rows {
    for button in [accept, "Cancel"] {
      expect is_inside(tab, button, dialog) and not tab.bounding_box(button).overlaps(body)
    }

    tab.scroll_by(css(".form-body"), 0, tab.bounding_box(target).y - body.y - 8)
    wait(1s)
    expect is_inside(tab, target, body)
  }
}
