// Ways for the page tests to find things on the wall, and to read them back.
import test_tabs { BrowserTab, css }

// The triangle at an address such as "0,0,major".
pub fn tile(address: Str) -> Text { css(".tile[data-at='{address}']") }

// The window at an address such as "1,0".
pub fn window_at(address: Str) -> Text { css(".window[data-at='{address}']") }

// The nameplates of the windows that have a singer in them, in alphabetical order.
pub fn singers(tab: BrowserTab) -> Text { tab.texts(css(".window.singing")).sorted().join(" ") }
