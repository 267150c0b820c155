// Helpers for page tests, which read back what the loom and the cards draw.
import test_tabs { BrowserTab, css }

pub fn number_in(tab: BrowserTab, selector: Str, attribute: Str) -> F64 {
  tab.attribute(css(selector), attribute)?.to_float() else panic("it has no {attribute}")
}

// The selector of the group that draws this note of a reply, counting from 0. CSS counts from 1,
// and the loom's first group is for the marks on the call.
pub fn note_group(note: Int) -> Text { ".loom g:nth-of-type({note + 2})" }

// These are percentages of the loom. If the thread hangs straight before it curves, `curve_top` is
// the highest of the points that steer its curve.
pub data ThreadPath { top_x: F64, top_y: F64, end_x: F64, end_y: F64, curve_top: F64? }

// The path is "M x y C x y x y x y", with "V y" before the C if it hangs straight at first.
pub fn thread_of(tab: BrowserTab, note: Int) -> ThreadPath {
  path = tab.attribute(css("{note_group(note)} .thread"), "d") else panic("it has no path")
  match path.words().list().filter_map(word => word.to_float()) {
    [top_x, top_y, _, _, _, _, end_x, end_y] => ThreadPath {
      top_x,
      top_y,
      end_x,
      end_y,
      curve_top: none,
    }
    [top_x, top_y, turn_y, _, first_y, _, second_y, end_x, end_y] => ThreadPath {
      top_x,
      top_y,
      end_x,
      end_y,
      curve_top: [turn_y, first_y, second_y, end_y].min(),
    }
    else => panic("{path} isn't a thread's path")
  }
}
