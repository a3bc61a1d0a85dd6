// Reads the page's words.
import test_tabs { BrowserTab, css }

pub fn readings(tab: BrowserTab) -> List<Text> { tab.texts(css(".readings dd")) }

pub fn account(tab: BrowserTab) -> Text { tab.texts(css(".account")).join("") }
