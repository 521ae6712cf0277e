// Which screen is on show. Each shows from its top, where all four clerks or the report's title are
// in view.
import browser

pub table Screen | label: Str {
  hall           | "Hall"
  report         | "Report"
}

pub var current = Screen.hall

// The page always opens on the hall, so the browser mustn't put back the report's scroll.
task forget_scroll { window.history.scroll_restoration = :manual }

pub fn switch_to(wanted: Screen) {
  @current = wanted
  scroll_to_top()
}

pub fn scroll_to_top() { Window.scroll("html", 0, 0) }
