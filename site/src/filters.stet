// Whether the browser has canvas filters. It's a port so that a test can be a browser that hasn't.
import browser

pub port Filters {
  are_supported() -> Bool
}

pub data BrowserFilters {}

pub BrowserFilters is Filters {
  fn are_supported(self) -> Bool {
    document.create_element("canvas").get_context("2d")?.filter is not none
  }
}
