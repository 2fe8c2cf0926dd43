// Which of the page's two tabs is showing.

pub table Screen | title: Str {
  order          | "Running order"
  sheet          | "Call sheet"
}

pub var showing = Screen.order

pub fn show(chosen: Screen) { @showing = chosen }
