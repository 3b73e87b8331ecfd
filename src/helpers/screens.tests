// What several tests read on a screen.
import test_tabs { BrowserTab, css }

pub const scaling_switch = "Scale boards played fewer times (Neuberg)"

// Each row of the table on the screen, with a bar between its cells.
pub fn table_rows(tab: BrowserTab) -> List<Text> {
  cells = tab.texts(css("tbody td"))
  width = tab.count(css("thead th"))
  List.filled_by(cells.size / width, row => cells[row * width..(row + 1) * width].join("|"))
}
