// Ways to reach a stage and leave the focus on a control, for the tests of Enter and Space.
import test_tabs { BrowserTab, css, open_tab }
import ./player { press_each }

pub const hint = "Hint, for one mark"

// The keys that reach each stage. The marks and the step are right, and ready to hand in.
pub const challenging = "right right right right c 1"
pub const choosing = "{challenging} enter enter"
pub const drafting = "{choosing} right 1"

pub fn after(keys: Str, browser: Str = "tab") -> BrowserTab {
  tab = open_tab("/", browser: browser)
  press_each(tab, keys)
  tab
}

// Unlike `click`, this will press a control that's disabled.
pub fn press_on(tab: BrowserTab, control: Str) {
  tab.hover(control)
  tab.pointer_down()
  tab.pointer_up()
}

pub type Gesture = click | tap | right_click | slide_off | keyboard_first

pub fn point_at_hint(tab: BrowserTab, gesture: Gesture) {
  match gesture {
    :click => tab.click(hint)
    :tap => tab.tap(hint)
    :right_click => tab.right_click(hint)
    :slide_off => {
      tab.hover(hint)
      tab.pointer_down()
      tab.hover(css(".note h2"))
      tab.pointer_up()
    }
    :keyboard_first => {
      tab.focus(hint)
      tab.click(hint)
    }
  }
}
