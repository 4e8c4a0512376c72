// The drafts that the scenarios share.

// A short history, for the tests that show a whole report.
pub const start = "Ann Lee, baker\nCrumb and Co, since 2018\nRan the night shift\n"

pub const second = start + "Won the county rye prize\nJudged it the next year\n"

// Three drafts from one career. Each closes the open range of the one before.
pub const junior = """
  Maya Okafor
  Junior Analyst, Northgate Retail, 2014-present
  Built weekly sales reports for 40 stores
  BSc Economics, University of Leeds

  """

pub const analyst = """
  Maya Okafor
  Data Analyst, Harbour Logistics, 2017-present
  Designed a route cost model
  Junior Analyst, Northgate Retail, 2014-2017
  Built weekly sales reports for 40 stores
  BSc Economics, University of Leeds

  """

pub const senior = """
  Maya Okafor
  Senior Analyst, Brightwell Health, 2021-present
  Forecast clinic demand across 22 sites
  Data Analyst, Harbour Logistics, 2017-2021
  Designed a route cost model
  Junior Analyst, Northgate Retail, 2014-2017
  Built weekly sales reports for 40 stores
  BSc Economics, University of Leeds

  """

pub const summary = "Seasoned analyst open to offers"

// The draft that most tests start from.
pub const master = """
  Maya Okafor
  {summary}
  Data Analyst, Harbour Logistics, 2017-2021
  {team_of(5)}
  Designed a route cost model
  BSc Economics, University of Leeds

  """

pub const trimmed = master.replace("Designed a route cost model\n", "")
pub const for_banks = master.replace(summary, "Seeking a credit risk role")
pub const for_hospitals = master.replace(summary, "Keen on hospital demand planning")

pub fn team_of(size: Int) -> Text {
  "Led a team of {size} analysts through a warehouse migration"
}

pub fn with_dates_apart(text: Str) -> Text { text.replace(", 20", "\n20") }
