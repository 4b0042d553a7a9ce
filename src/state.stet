// What the server saves. Rows are held in memory, and each change is synced to a log on disk before
// the reply is sent. Every change has to pass the rules in rules.stet.
part forward_rules
part history_rules
part marker_rules
part name_rules
part ownership_rules
part reading_rules
part rename_rules
part revision_rules
part rules
part sample_rules
part sample_shift_rules
part standing_checks

import json { Json }
import server/members
import server/saved_state
import server/store
import ../share/age_model { Depth, Tie, runs_forward }
import ../share/dating { Dating }
import ../share/effects { Citation }
import ../share/names
import ../share/sample_list { Sample, SampleChanges }
import ../share/shifts { CoreShifts, ShiftedSample, are_shifts, revised }
import ../share/surface { Year, with_surface }
import ./roles { Role }

// A form shows the message that follows each `where`.
pub type Name = Text
  where not it.is_blank() and it.char_count() <= 100, "Enter a name of up to 100 characters."

pub type Place = Text where it.char_count() <= 200, "Keep this to 200 characters."
pub type Note = Text where it.char_count() <= 4_000, "Keep this to 4,000 characters."

// ## People

pub data NameIndexes { name: store.Index<Text> }

pub NameIndexes is store.Indexes<Text, Name> {
  fn add_keys(edit self, _id: Text, name: Name) { @name.add(names.key(name)) }
}

// ## Markers

pub data MarkerDetails { name: Name, volcano: Place = "", notes: Note = "" }

// The dating that a marker came into the register with.
pub data Registration { dating: Dating, person_id: Text, at: Moment }

pub data Marker {
  details: MarkerDetails,
  dating: Dating,
  registration: Registration,
  revision_id: Text? = none,  // The one that the dating comes from, if it has been revised.
}

pub data MarkerIndexes { name: store.Index<Text> }

pub MarkerIndexes is store.Indexes<Text, Marker> {
  fn add_keys(edit self, _id: Text, marker: Marker) { @name.add(names.key(marker.details.name)) }
}

// A change of a marker's name.
pub data Rename { was: Text, now: Text, person_id: Text, at: Moment }

// ## Cores

// `year` is when it was cored.
pub data CoreDetails { name: Name, lake: Place = "", notes: Note = "", year: Year? = none }

// The depth at which a core contains a marker. The age is always looked up in the register, so that
// a revision reaches every core at once.
pub data Pick { key marker_id: Text, depth: Depth }

pub data Core {
  owner_id: Text,
  details: CoreDetails,
  picks: List<Pick> = [],   // From the top down.
  was_taken: Bool = false,  // Whether anyone but its owner has ever handed it over.
}

pub fn Core.cites(self, marker_id: Str) -> Bool { @picks.any(pick => pick.marker_id == marker_id) }

pub fn Core.surface(self) -> Tie? { @details.year.map(year => surface.tie_of(year)) }

pub data CoreIndexes { name: store.Index<Text>, marker: store.Index<Text> }

pub CoreIndexes is store.Indexes<Text, Core> {
  fn add_keys(edit self, _id: Text, core: Core) {
    claim every id: Text { @marker.has(id) == ((old @marker).has(id) or core.cites(id)) }

    @name.add(names.key(core.details.name))
    for pick in core.picks { @marker.add(pick.marker_id) }
  }
}

// ## A core's history
// Names are kept as they were at the time.

// `was` is none for a marker that was added, and `now` for one that was removed.
pub data DepthChange { marker_name: Text, was: Depth?, now: Depth? }

// `was` is none for a year that was set, and `now` for one that was cleared.
pub data YearChange { was: Year?, now: Year? }

// An accepted revision made one of the core's markers this many years older.
pub data AgeChange { revision_id: Text, marker_name: Text, years: Int }

pub type Event =
  | added
  | depths_changed(List<DepthChange>)
  | age_changed(AgeChange)
  | handed_over(new_owner: Text)
  | samples_changed(SampleChanges)
  | year_changed(YearChange)

// Older data, and the page's calls, have this case by its first name.
pub Event is store.Row { age_changed as "shifted" }
pub Event is Json { age_changed as "shifted" }

pub data Entry { event: Event, person_id: Text, at: Moment }

// ## Revisions

pub data Proposal {
  marker_id: Text,
  dating: Dating,
  reason: Note,
  made_against: Dating,  // The marker's dating at the time.
  person_id: Text,
  at: Moment,
}

pub type Verdict = accepted | declined | withdrawn

// A marker's dating and the cores that cite it. A revision's effect on those cores' markers depends
// only on this. Its effect on their samples also depends on the samples, and is in `sample_shifts`.
pub data Standing { dating: Dating, citations: List<Citation> }

// `standing` is how things stood at that moment, since the depths may change afterward.
pub data Outcome { verdict: Verdict, note: Note, standing: Standing, person_id: Text, at: Moment }

// It's open until it has an outcome.
pub data Revision { proposal: Proposal, outcome: Outcome? = none }

pub data RevisionIndexes {
  marker: store.Index<Text>,
  is_open: store.Index<Bool>,
  redated: store.Index<Text>,  // The marker, if this changed its age, uncertainty or source.
}

pub RevisionIndexes is store.Indexes<Text, Revision> {
  fn add_keys(edit self, _id: Text, revision: Revision) {
    Revision { proposal, outcome } = revision
    @marker.add(proposal.marker_id)
    @is_open.add(outcome is none)
    if outcome?.verdict == :accepted and outcome?.standing.dating != proposal.dating {
      @redated.add(proposal.marker_id)
    }
  }
}

// ## The store

// Everyone in the group may see all of these rows. Email addresses are kept apart, in the accounts.
pub type State {
  pub names: store.Table<Text, Name, store.InMemory, NameIndexes> = store.Table(),  // by user id
  pub disabled_since: store.Table<Text, Moment> = store.Table(),                    // by user id
  pub markers: store.Table<Text, Marker, store.InMemory, MarkerIndexes> = store.Table(),
  // by marker id, and then in order
  pub renames: store.Table<(Text, Text), Rename> = store.Table(),
  pub cores: store.Table<Text, Core, store.InMemory, CoreIndexes> = store.Table(),
  // by core id. They're apart from the cores, which every change reads.
  pub samples: store.Table<Text, List<Sample>> = store.Table(),
  pub history: store.Table<(Text, Text), Entry> = store.Table(),  // by core id, and then in order
  pub revisions: store.Table<Text, Revision, store.InMemory, RevisionIndexes> = store.Table(),
  // The samples that each settled revision shifted, or would have, by its id. They're apart from
  // the revisions, which the lists read. One that was settled in older data has no row.
  pub sample_shifts: store.Table<Text, List<CoreShifts>> = store.Table(),
}

pub State is store.Tables

// By middle depth, and then label.
pub fn State.samples_in(self, core_id: Str) -> List<Sample> { @samples.get(core_id) else [] }

// How many times the marker's age, uncertainty or source has changed, even if it was changed back.
pub fn State.edition_of(self, marker_id: Str) -> Int {
  @revisions.count_by(it => it.redated, marker_id)
}

// All that a core's ages rest on: its Surface if it has a year, and then the markers that it cites.
pub fn State.ties_in(self, core: Core) -> List<Tie> {
  claim @are_ties_in(core, result)

  with_surface(core.details.year, @ties(core.picks))
}

pub spec fn State.are_ties_in(self, core: Core, ties: [Tie]) -> Bool {
  first = if core.details.year is none { 0 } else { 1 }
  ties.size == first + core.picks.size
    and (first == 0 or ties[0] == core.surface())
    and every i in 0..core.picks.size { @is_tie_of(core.picks[i], ties[first + i]) }
}

// Gives each pick its marker's present age.
pub fn State.ties(self, picks: [Pick]) -> List<Tie> {
  claim result.size == picks.size and every i in 0..picks.size { @is_tie_of(picks[i], result[i]) }

  picks.map(pick => {
    marker = @markers.get(pick.marker_id) else panic("a cited marker is never removed")
    Tie.of(pick.marker_id, marker.details.name, marker.dating, pick.depth)
  })
}

// Whether this is the pick's own marker at the pick's depth, just as the register has it. The
// pattern names every field, so a new one won't compile until it's covered here.
pub fn State.is_tie_of(self, pick: Pick, tie: Tie) -> Bool {
  Tie { marker_id, name, depth, age, uncertainty } = tie
  marker = @markers.get(pick.marker_id) else return false
  marker_id == pick.marker_id
    and depth == pick.depth
    and name == marker.details.name
    and age == marker.dating.age
    and uncertainty == marker.dating.uncertainty
}

pub const database = saved_state.Database<State>.new()

// Users sign in with an email address that they've shown is theirs. Their session is in a cookie.
pub const store_options: saved_state.Options = saved_state.Options {
  members: members.Options {
    token_transport: :cookie,
    names: :confirmed_emails,
    // So that an admin who leaves can be removed by another.
    top_role: Role.admin.rank(),
  },
}
