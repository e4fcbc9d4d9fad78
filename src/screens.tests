// What has to hold on every screen. This takes a real browser, which lays the page out.
import test_tabs { BrowserTab, css }
import server/scenarios
import ./depot { Depot, open_depot }
import ./main { play }

// These are either side of the widths at which the tables and the frame change.
const widths: [Int] = [320, 390, 700, 800, 1280]

// Gives the widths at which a press on one control could land on another.
fn crowded_widths(tab: BrowserTab) -> List<Int> {
  widths.filter(width => {
    tab.resize(width, 900)
    boxes = tab.bounding_boxes(css("main :is(a, button, input, select)"))
    boxes.any(box => boxes.count(other => other.overlaps(box)) > 1)
  })
}

test "no control covers another, on any screen or device" with scenarios, test_tabs {
  set_time_limit(5m)
  is_touch = each(false, true)
  play(() => {
    Depot { sue, sam, ann, .. } = open_depot()
    sam.issue(ann, :shirts, "M")
    sam.ask_for_issue(ann, :shirts, "L")
    tab = sue.open_on_device("/counter/{ann.id}", is_touch)
    expect crowded_widths(tab) == []
    for screen in tab.texts(css("header nav a")) {
      tab.click(css("header nav a", text: screen))
      expect (screen, crowded_widths(tab)) == (screen, [])
    }
  })
}
