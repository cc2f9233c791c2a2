// What `show` prints: a section for a region, and then one for each region below it, to some depth.
import ./forecasts { Forecast }
import ./pages { Page }
import ./sites { Site }
import ./views

pub type Depth = Int where it >= 0

// One table, or one line of JSON. A forecast has everything below it in memory already, while a
// plain page's children are only read as they're printed.
pub type Section = plain(read Page) | forecast(read Forecast)

// Following the named versions gives one consistent picture, however many importers are at work.
pub fn Section.each_down_to<E>(self, site: Site, depth: Depth, visit: fn(Section) fails E) {
  visit(self)
  if depth == 0 { return }
  match self {
    :plain(page) => for name, _ in page.rows {
      child = site.child(page, name).named
      Section.plain(child).each_down_to(site, depth - 1, visit)
    }
    :forecast(forecast) => for child in forecast.children {
      Section.forecast(child).each_down_to(site, depth - 1, visit)
    }
  }
}

pub fn Section.json_line(self) -> Text {
  match self {
    :plain(page) => views.json_line(page)
    :forecast(forecast) => views.forecast_json_line(forecast)
  }
}

pub fn Section.table_text(self) -> Text {
  match self {
    :plain(page) => views.table_text(page)
    :forecast(forecast) => views.forecast_table_text(forecast)
  }
}
