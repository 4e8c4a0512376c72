// Decides which file times say when a draft was written, and which only say when it was copied.
import time { Date }
import zone { Zone }
import ./drafts { Draft }
import ./open_ranges
import ./wording { Wording }

// A lost time usually becomes 1970, or 1980 in a zip file or on a FAT disk.
const start_of_1990 = Moment.from_seconds(631_152_000)

// A disk that stores local times can be ahead by a time zone.
const clock_slack = 24h

// Two drafts that are closer together than this were more likely fetched than written.
const quickest_revision = 1m

// A file that was stamped along with this many others in its folder, apart from its own copies, was
// copied with them.
const crowd = 3

pub table Doubt      | explanation: Str {
  too_old            | "too long ago"
  in_future          | "in the future"
  bulk_copy          | "stamped along with other files"
  against_wording    | "at odds with the wording"
  against_correction | "at odds with a correction"
}

pub data Dating { time: Moment, doubt: Doubt? = none }

pub fn Dating.believed(self) -> Moment? {
  if @doubt is none { @time } else { none }
}

// Takes a wording for each draft, and returns a dating for each.
pub fn date_all(drafts: [Draft], wordings: [Wording], now: Moment, local: Zone) -> List<Dating> {
  claim result.size == drafts.size
  claim every at, dating in result { is_fair(dating, at, drafts, now) }

  List.filled_by(drafts.size, index => date(drafts, index, not_before(wordings[index], local), now))
}

// The time is that of one of the draft's own files. If it's believed, it's from 1990 to a day from
// now, and shows no sign of a bulk copy. The limits are written out again, so that a slip in one of
// the constants above is caught.
pub spec fn is_fair(dating: Dating, at: Int, drafts: [Draft], now: Moment) -> Bool {
  draft = drafts.get(at) else return false
  own_files = draft.locations.filter(file => file.modified == dating.time)
  is_possible = Moment.from_seconds(631_152_000) <= dating.time <= now + 24h
  is_alone = every other in 0..drafts.size, file in drafts[other].locations {
    other == at or file.modified <= dating.time - 1m or dating.time + 1m <= file.modified
  }

  own_files.size > 0
    and (dating.doubt is not none
      or (is_possible and is_alone and every file in own_files { file.stamped_with < 3 }))
}

// The earliest that a draft could have been written. A year begins in local time, since that's how
// the report shows dates.
fn not_before(draft: Wording, local: Zone) -> Moment {
  year = open_ranges.latest_start(draft) else return start_of_1990
  local.start_of_day(Date { year, month: 1, day: 1 })
}

// Copying only makes a time later, so a draft is dated by its earliest possible one. If that came
// from a bulk copy, the later ones are from copies too.
fn date(drafts: [Draft], index: Size, written_from: Moment, now: Moment) -> Dating {
  claim is_fair(result, index, drafts, now)

  locations = drafts[index].locations
  times = locations.map(location => location.modified)
  time = times.min_by(at => (impossibility(at, now) is not none, at < written_from, at))
    else panic("a draft has a location")

  if impossibility(time, now) is some(doubt) { return Dating { time, doubt } }
  if locations.any(location => location.modified == time and location.stamped_with >= crowd) {
    return Dating { time, doubt: :bulk_copy }
  }

  for other_index, other in drafts {
    if other_index != index and was_stamped_near(other, time) {
      return Dating { time, doubt: :bulk_copy }
    }
  }

  if time < written_from { return Dating { time, doubt: :against_wording } }
  Dating { time }
}

fn impossibility(time: Moment, now: Moment) -> Doubt? {
  if time < start_of_1990 { :too_old } else if time > now + clock_slack { :in_future } else { none }
}

fn was_stamped_near(draft: Draft, time: Moment) -> Bool {
  draft.locations.any(at => time - quickest_revision < at.modified < time + quickest_revision)
}
