// Opens the screens and reads them back, for any scene to use.
import test_tabs { BrowserTab, css }
import server/scenarios { TestClient }
import ./calendar { BookingKey }

pub fn open_booking(reader: TestClient, key: BookingKey) -> BrowserTab {
  reader.open_tab("/tombs/{key.tomb_id}?date={key.date}&booking={key.id}")
}

// What a booking form says of the work that's in it.
pub fn verdict(tab: BrowserTab) -> Text { tab.texts(css(".verdict .alert")).join(" ") }

// The other times and the smaller crew that a booking form offers.
pub fn offers(tab: BrowserTab) -> List<Text> { tab.texts(css(".offers button")) }

// The diagram's figures, for the stairs, the hall, the shaft, the crypt and the annex.
pub fn figures(tab: BrowserTab) -> Text { tab.texts(css(".space .figure")).join(", ") }

// The first screen's count of the people in each tomb.
pub fn inside_now(tab: BrowserTab) -> Text { tab.texts(css(".head-count strong")).join(", ") }

// The warning of each overdue crew.
pub fn warnings(tab: BrowserTab) -> List<Text> { tab.texts(css(".overdue-warning")) }
