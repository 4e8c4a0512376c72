import ./search { Location }

const now = Moment.from_seconds(1_800_000_000)
const last_year = now - 365 * 24h

fn stamped(times: [Moment], stamped_with: Size = 0) -> Draft {
  Draft {
    text: "",
    locations: times.map(modified => Location { path: "", modified, stamped_with }),
  }
}

fn dated(drafts: [Draft], local: Zone = Zone.new_utc()) -> List<Dating> {
  date_all(drafts, drafts.map(draft => Wording.of(draft.text)), now, local)
}

fn doubts(drafts: [Draft]) -> List<Doubt?> { dated(drafts).map(dating => dating.doubt) }

test "a draft is dated by its earliest possible time" {
  draft = stamped([now, Moment.epoch(), last_year, now + 999h])
  expect dated([draft]) == [Dating { time: last_year }]
}

test "a time before 1990 or after tomorrow isn't believed" {
  expect doubts([stamped([start_of_1990 - 1s])]) == [:too_old]
  expect doubts([stamped([start_of_1990]), stamped([now + 24h])]) == [none, none]
  expect doubts([stamped([now + 25h])]) == [:in_future]
}

test "drafts that were stamped within a minute of each other aren't believed" {
  expect doubts([stamped([last_year]), stamped([last_year + 59s]), stamped([last_year + 119s])])
    == [:bulk_copy, :bulk_copy, none]
}

test "a bulk copy doesn't spoil an earlier original, but does spoil a later copy" {
  expect doubts([stamped([last_year, now]), stamped([now])]) == [none, :bulk_copy]
  expect doubts([stamped([last_year, now]), stamped([last_year])]) == [:bulk_copy, :bulk_copy]
}

test "copies of one draft may share a time" {
  expect doubts([stamped([last_year, last_year])]) == [none]
}

test "a draft that was stamped along with its folder isn't believed" {
  expect doubts([stamped([last_year], 2), stamped([now], 3)]) == [none, :bulk_copy]
}

const start_of_2021 = Moment.from_seconds(1_609_459_200)

fn since_2021(times: [Moment], stamped_with: Size = 0) -> Draft {
  Draft { ..stamped(times, stamped_with), text: "Baker, 2021-present" }
}

test "a time from before an open range is passed over for another copy's" {
  expect dated([since_2021([start_of_2021 - 1s, now, last_year])]) == [Dating { time: last_year }]
}

test "a time from before an open range keeps any other reason to doubt it" {
  expect doubts([since_2021([start_of_1990])]) == [:against_wording]
  expect doubts([since_2021([start_of_1990 - 1s])]) == [:too_old]
  expect doubts([since_2021([start_of_1990], 3)]) == [:bulk_copy]
}

test "an open range's year begins in local time" {
  (rule, offset) = each(("JST-9", 9), ("PST8", -8))
  local = zone.parse_posix(rule) else panic("not a zone")
  midnight = start_of_2021 - offset * 1h
  expect dated([since_2021([midnight])], local)[0].doubt is none
  expect dated([since_2021([midnight - 1s])], local)[0].doubt == :against_wording
}
