// Which of the page's tabs is showing.

pub table Screen | label: Str {
  bids           | "Bids"
  terms          | "Discounts and caps"
  award          | "Award"
  notes          | "Notes"
}

pub var current = Screen.award

pub fn show(screen: Screen) { @current = screen }
