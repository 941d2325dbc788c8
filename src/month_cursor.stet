// Which month the cursor is in, and which months are on the screen with it.
//
// The months turn a page at a time, so that they don't shift at every move of the cursor. The last
// page can overlap the one before, and a click mustn't turn it, or a second click would be on
// another month. So a click holds its page until the cursor goes to another month.

// Months count from the forecast's first. `held_page` is the first month of the page that's held.
pub type MonthCursor { pub readonly month: Size = 0, held_page: Size? = none }

pub fn MonthCursor.new() -> MonthCursor { MonthCursor {} }

// `page` is the first month that was on the screen.
pub fn MonthCursor.clicked(month: Size, page: Size) -> MonthCursor {
  MonthCursor { month, held_page: page }
}

// It stops at the ends of the forecast's `months`.
pub fn MonthCursor.move_to(edit self, month: Int, months: Size) {
  in_table = month.clamp(0, months - 1)
  if in_table != @month { self = MonthCursor { month: in_table } }
}

// Returns the first month on a screen that has room for `shown` of the forecast's `months`.
pub fn MonthCursor.first_shown(self, shown: Size, months: Size) -> Size {
  page = if @held_page is some(start) and @month < start + shown {
    start
  } else {
    @month / shown * shown
  }

  min(page, months - shown)
}
