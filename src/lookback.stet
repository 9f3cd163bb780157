// How far back from an entry its steps are sought, and which of the views there count.

// How long before an entry a step may be.
pub type Window = Duration where it >= 0s

// By default, every view in the window counts.
pub data Lookback {
  window: Window = 24h * 30,
  view_window: Window? = none,   // the age at the entry beyond which a view doesn't count
  prefers_clicks: Bool = false,  // If any click is behind the entry, no view counts.
}

// The same window, with no discount on views.
pub fn Lookback.plain(self) -> Lookback { Lookback { window: @window } }

// How old a view can be at an entry, and still count.
pub fn Lookback.max_view_age(self) -> Window { min(@view_window else @window, @window) }
