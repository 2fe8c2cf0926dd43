// Which of the page's tabs is showing.

pub table Screen | title: Str {
  order          | "Running order"
  sheet          | "Call sheet"
  program        | "Program"
}

pub var showing = Screen.order

pub fn show(chosen: Screen) { @showing = chosen }
