// A register like a real group's, for looking at the screens. The markers are real tephras, with
// ages close to the published ones. The people, the cores and their depths are made up.
import calls { Edit }
import test_tabs { css }
import server/scenarios { TestClient, wait }
import ../share/dating { Age, Dating, Source, Uncertainty }
import ./account { signed_in }
import ./cores
import ./group { accepting, at, declining, proposing, save_samples, set_depths, set_year }
import ./main { play }
import ./markers
import ./people { invited_by }
import ./revisions { Suggestion }
import ./state { CoreDetails, MarkerDetails, Name, Note, Pick, Place }

with scenarios, test_tabs

pub data Lakes {
  curator: TestClient,
  owner: TestClient,
  marker: Text,
  core: Text,
  harmless_revision: Text,
  blocked_revision: Text,
  accepted_revision: Text,
}

pub fn Lakes.new() -> Lakes {
  admin = signed_in("admin")
  ingrid = invited_by(admin, "Ingrid Solheim", "ingrid", :curator)
  tomas = invited_by(admin, "Tomás Ferreira", "tomas")
  maeve = invited_by(admin, "Maeve O'Rourke", "maeve")

  askja = marker(ingrid, "Askja 1875", "Askja, Iceland", 75, 0, "Eyewitness accounts")
  landnam = marker(ingrid, "Landnám", "Veiðivötn, Iceland", 1_073, 1, "Schmid et al. 2017")
  hekla = marker(maeve, "Hekla 4", "Hekla, Iceland", 4_260, 20, "Pilcher et al. 1995")
  lairg = marker(maeve, "Lairg A", "Hekla, Iceland", 6_900, 48, "Pilcher et al. 1996")
  saksunarvatn = marker(tomas, "Saksunarvatn Ash", "Grímsvötn, Iceland", 10_297, 89, ice_cores)
  askja_s = marker(tomas, "Askja-S", "Askja, Iceland", 10_830, 57, "Bronk Ramsey et al. 2015")
  vedde = marker(ingrid, "Vedde Ash", "Katla, Iceland", 12_121, 114, ice_cores)
  laacher = marker(tomas, "Laacher See Tephra", "Eifel, Germany", 12_880, 40, "Brauer et al. 1999")

  core = add(tomas, "HAM-24A", "Hämelsee, Germany", [
    at(askja, 6.5),
    at(hekla, 388),
    at(saksunarvatn, 702.4),
    at(askja_s, 731),
    at(vedde, 768.2),
    at(laacher, 801),
  ])
  _ = add(maeve, "LOU-19", "Lough Nadourcan, Ireland", [
    at(landnam, 62),
    at(hekla, 214),
    at(lairg, 330.5),
    at(vedde, 498),
  ])
  _ = add(ingrid, "KRA-22", "Kråkenes, Norway", [
    at(askja, 4),
    at(hekla, 290),
    at(saksunarvatn, 655),
    at(vedde, 830),
  ])
  _ = add(tomas, "MFM-09", "Meerfelder Maar, Germany", [
    at(hekla, 310),
    at(vedde, 612),
    at(laacher, 688),
  ])
  _ = add(maeve, "TOR-21", "Torfdalsvatn, Iceland", [
    at(landnam, 95),
    at(hekla, 342),
    at(lairg, 520),
    at(saksunarvatn, 790),
  ])
  _ = add(ingrid, "SOP-25", "Soppensee, Switzerland", [
    at(askja_s, 521),
    at(vedde, 560),
    at(laacher, 591),
  ])

  set_year(tomas, core, 2024)
  save_samples(
    tomas,
    core,
    List.filled_by(60, i => "HAM-{i + 1}; {25 * i}-{25 * i + 1}").join("\n"),
  )

  wait(48h)
  accepted_revision = propose(
    tomas,
    laacher,
    13_006,
    9,
    "Reinig et al. 2021",
    "Trees that the eruption buried, dated against the Swiss tree-ring record.",
  )
  ingrid.send(accepting(ingrid, accepted_revision))
  ingrid.send(
    declining(
      ingrid,
      propose(maeve, lairg, 7_010, 120, "Our own date, UBA-50112", ""),
      "One bulk date isn't enough.",
    )
  )
  wait(72h)
  Lakes {
    harmless_revision: propose(
      maeve,
      vedde,
      12_023,
      43,
      "Bronk Ramsey et al. 2015",
      "A joint model of several lakes' radiocarbon dates, with less than half the uncertainty.",
    ),
    blocked_revision: propose(
      maeve,
      saksunarvatn,
      10_900,
      150,
      "Our own dates from TOR-21, unpublished",
      "Two moss samples just under the ash.",
    ),
    curator: ingrid,
    owner: tomas,
    marker: vedde,
    core,
    accepted_revision,
  }
}

const ice_cores = "Rasmussen et al. 2006, Greenland Ice Core Chronology 2005"

fn marker(
  by: TestClient,
  name: Name,
  volcano: Place,
  age: Age,
  uncertainty: Uncertainty,
  source: Source,
) -> Text {
  by.send(Server.markers.add(MarkerDetails { name, volcano }, Dating { age, uncertainty, source }))
}

fn add(owner: TestClient, name: Name, lake: Place, picks: List<Pick>) -> Text {
  id = owner.send(Server.cores.add(CoreDetails { name, lake }))
  set_depths(owner, id, picks)
  id
}

fn propose(
  by: TestClient,
  marker_id: Str,
  age: Age,
  uncertainty: Uncertainty,
  source: Source,
  reason: Note,
) -> Text {
  by.send(proposing(by, marker_id, Suggestion {
    dating: Dating { age, uncertainty, source },
    reason,
  }))
}

fn expect_screens_to_fit_a_phone(lakes: Lakes) {
  tab = lakes.owner.open_tab("/")
  tab.resize(360, 740)
  addresses: List<Text> = [
    "/",
    "/markers",
    "/markers/{lakes.marker}",
    "/markers/{lakes.marker}/revise",
    "/cores",
    "/cores/{lakes.core}",
    "/cores/{lakes.core}/depths",
    "/cores/{lakes.core}/samples",
    "/revisions",
    "/revisions/{lakes.harmless_revision}",
    "/revisions/{lakes.blocked_revision}",
    "/revisions/{lakes.accepted_revision}",
    "/people",
    "/account",
  ]

  expect addresses.filter(address => {
    tab.visit(address)
    tab.overflows_horizontally(css("body"))
  }) == []
}

test "no screen runs off the side of a phone" {
  set_time_limit(2m)
  play(() => expect_screens_to_fit_a_phone(Lakes()))
}

test "nor does a marker's, when its source is a long link" {
  set_time_limit(2m)
  play(() => {
    admin = signed_in("admin")
    link = "https://www.sciencedirect.com/science/article/pii/S0277379114004168"
    tab = admin.open_tab("/markers/{marker(admin, "Vedde Ash", "", 12_023, 43, Source(link))}")
    tab.resize(360, 740)
    expect not tab.overflows_horizontally(css("body"))
  })
}

test "nor does any screen, when every text is one word and as long as it may be" {
  set_time_limit(2m)
  play(() => {
    (long, place, note) = ("W".repeat(99), Place("W".repeat(200)), Note("W".repeat(4_000)))
    source = Source("W".repeat(500))
    owner = invited_by(signed_in("admin"), Name("{long}P"), "ann", :curator)
    upper = marker(owner, Name("{long}A"), place, 1_000, 10, source)
    lower = marker(owner, Name("{long}B"), place, 2_000, 10, source)
    details = owner.send(Server.markers.one(upper)).details
    renaming = Edit.of(details, MarkerDetails { ..details, name: Name("{long}R") })
    _ = owner.send(Server.markers.describe(upper, renaming))
    core = add(owner, Name("{long}C"), place, [at(upper, 10), at(lower, 20)])
    set_year(owner, core, 2024)
    save_samples(owner, core, "{"W".repeat(40)}; 10.01-19.99")
    accepted_revision = propose(owner, upper, 1_100, 10, source, note)
    owner.send(accepting(owner, accepted_revision))
    expect_screens_to_fit_a_phone(Lakes {
      harmless_revision: propose(owner, upper, 1_200, 10, source, note),
      blocked_revision: propose(owner, upper, 2_500, 10, source, note),
      curator: copy owner,
      owner,
      marker: upper,
      core,
      accepted_revision,
    })
  })
}
