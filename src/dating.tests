import ./search { Location }

const now = Moment.from_seconds(1_800_000_000)
const last_year = now - 365 * 24h

fn stamped(times: [Moment], stamped_with: Size = 0) -> Draft {
  Draft {
    text: "",
    locations: times.map(modified => Location { path: "", modified, stamped_with }),
  }
}

fn doubts(drafts: [Draft]) -> List<Doubt?> { date_all(drafts, now).map(dating => dating.doubt) }

test "a draft is dated by its earliest possible time" {
  draft = stamped([now, Moment.epoch(), last_year, now + 999h])
  expect date_all([draft], now) == [Dating { time: last_year }]
}

test "a time before 1990 or after tomorrow isn't believed" {
  expect doubts([stamped([start_of_1990 - 1s])]) == [:too_old]
  expect doubts([stamped([start_of_1990]), stamped([now + 24h])]) == [none, none]
  expect doubts([stamped([now + 25h])]) == [:in_future]
}

test "drafts that were stamped within a minute of each other aren't believed" {
  expect doubts([stamped([last_year]), stamped([last_year + 59s]), stamped([last_year + 119s])])
    == [:bulk_copy, :bulk_copy, none]
}

test "a bulk copy doesn't spoil an earlier original, but does spoil a later copy" {
  expect doubts([stamped([last_year, now]), stamped([now])]) == [none, :bulk_copy]
  expect doubts([stamped([last_year, now]), stamped([last_year])]) == [:bulk_copy, :bulk_copy]
}

test "copies of one draft may share a time" {
  expect doubts([stamped([last_year, last_year])]) == [none]
}

test "a draft that was stamped along with its folder isn't believed" {
  expect doubts([stamped([last_year], 2), stamped([now], 3)]) == [none, :bulk_copy]
}
