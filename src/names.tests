import calls { CallError, Edit }
import tasks
import test_tabs { css }
import server/scenarios { anonymous, checkpoint, consistently, kill, start }
import ./account { joined, mailed_code, renaming, signed_in }
import ./group { Group, add_core, add_marker, at, propose }
import ./main { play }
import ./state { CoreDetails, MarkerDetails, Name }
import ./cores
import ./markers
import ./people { id_of }
import ./reset

with scenarios

// What a keyboard, a web page or a PDF may put in a name without changing how it reads.
type Space = plain | double | tab | line_break | no_break | narrow | thin
type Unseen = nothing | soft_hyphen | zero_width | joiner | direction_mark | byte_order_mark
type Hyphen = typed | typeset | non_breaking

data Spelling { space: Space, unseen: List<Unseen>, hyphen: Hyphen, is_shouted: Bool }

fn spelled(spelling: Spelling) -> Name {
  space = [" ", "  ", "\t", "\n", "\u{a0}", "\u{202f}", "\u{2009}"][Int(spelling.space)]
  hyphen = ["-", "\u{2010}", "\u{2011}"][Int(spelling.hyphen)]
  beginning = if spelling.is_shouted { "ASK" } else { "Ask" }
  var name = ""
  for i, part in [beginning, "ja", hyphen, "S", space, "Ash"] {
    unseen = spelling.unseen.get(i) else :nothing
    name.add(part)
    name.add(["", "\u{ad}", "\u{200b}", "\u{2060}", "\u{200e}", "\u{feff}"][Int(unseen)])
  }

  Name(name)
}

test "no two markers or cores get names that read the same" (first: Spelling, second: Spelling) {
  (taken, name) = (spelled(first), spelled(second))
  play(() => {
    admin = signed_in("admin")
    _ = (add_marker(admin, taken, 1_000), add_core(admin, taken, []))
    (marker, core) = (add_marker(admin, "Other", 2_000), add_core(admin, "Other", []))

    registered = "{taken} is already in the register."
    expect add_marker(admin, name, 3_000) fails e and e.message == registered
    marker_edit = Edit.of(MarkerDetails { name: "Other" }, MarkerDetails { name })
    expect admin.send(Server.markers.describe(marker, marker_edit)) fails e
      and e.message == registered

    added = "There's already a core called {taken}."
    expect add_core(admin, name, []) fails e and e.message == added
    core_edit = Edit.of(CoreDetails { name: "Other" }, CoreDetails { name })
    expect admin.send(Server.cores.describe(core, core_edit)) fails e and e.message == added
  })
}

test "names that read differently are all allowed" {
  play(() => {
    admin = signed_in("admin")
    names: List<Name> = ["Hekla 1 2", "Hekla 12", "Hekla 1-2", "Hekla-12", "Hékla 12"]
    for name in names {
      expect add_marker(admin, name, 1_000) succeeds
      expect add_core(admin, name, []) succeeds
    }
  })
}

// ## People

test "no two people get names that read the same" (first: Spelling, second: Spelling) {
  (taken, name) = (spelled(first), spelled(second))
  play(() => {
    (admin, bo) = (signed_in("admin"), joined("bo"))
    admin.send(Server.people.invite(taken, "di@example.com", :researcher))
    admin.send(Server.people.invite("Ed", "ed@example.com", :researcher))

    expect bo.send(renaming(bo, name)) fails e and is_name_refusal(e)
    for address in ["ed@example.com", "flo@example.com"] {
      expect admin.send(Server.people.invite(name, address, :researcher)) fails e
        and is_name_refusal(e)
    }

    admin.send(Server.people.invite(name, "di@example.com", :researcher))
    expect admin.send(Server.people.list()).map(it => it.name) == ["Admin", "bo", name, "Ed"]
  })
}

const name_is_taken = "Someone else already has that name."

fn is_name_refusal(error: CallError) -> Bool {
  error.message == name_is_taken and error.field == "name"
}

test "nobody takes a colleague's name, even a disabled one's, but they may respell their own" {
  play(() => {
    Group { bo, cy, .. } = Group()
    for name in [Name("Cy"), " cy ", "CY"] {
      expect bo.send(renaming(bo, name)) fails e and is_name_refusal(e)
    }

    for name in [Name("BO"), "Bo Lund"] { expect bo.send(renaming(bo, name)) == name }
    cy.send(Server.people.set_disabled(id_of(cy, "ann"), true))
    expect bo.send(renaming(bo, "Ann")) fails e and is_name_refusal(e)
  })
}

test "an invitation holds its name until it's withdrawn, and can be sent again" {
  play(() => {
    Group { bo, cy, .. } = Group()
    for _ in 0..2 {
      since = checkpoint()
      cy.send(Server.people.invite("Di", "di@example.com", :researcher))
      _ = mailed_code("di", since)
    }

    since = checkpoint()
    expect cy.send(Server.people.invite("di", "other@example.com", :researcher)) fails e
      and is_name_refusal(e)
    expect consistently(1m, () => since.outgoing_calls("MAIL").is_empty())
    expect cy.send(Server.people.list()).size == 5
    expect bo.send(renaming(bo, "Di")) fails e and is_name_refusal(e)

    cy.send(Server.people.withdraw(id_of(cy, "di")))
    expect bo.send(renaming(bo, "Di")) == "Di"
  })
}

test "an invitation's link still works after sending it under a taken name is refused" {
  play(() => {
    (admin, since) = (signed_in("admin"), checkpoint())
    admin.send(Server.people.invite("Di", "di@example.com", :researcher))
    code = mailed_code("di", since)
    expect admin.send(Server.people.invite("admin", "di@example.com", :researcher)) fails e
      and is_name_refusal(e)
    anonymous().send(Server.reset.set_password(code, "a-password"))
    expect signed_in("di").send(Server.account.my_name()) == "Di"
  })
}

test "a taken name is refused at its field, in a rename and in an invitation" with test_tabs {
  play(() => {
    tab = Group().cy.open_tab("/account")
    tab.type("Your name", "ANN")
    tab.click("Change name")
    expect tab.texts(css(".field-error")) == [name_is_taken]
    expect tab.has_text(css("fieldset[aria-invalid=true]"), "Your name")

    tab.visit("/people")
    tab.type("Their name", "Bo")
    tab.type("Their email", "other@example.com")
    tab.click("Invite")
    expect tab.texts(css(".field-error")) == [name_is_taken]
    expect tab.attribute("Their name", "aria-invalid") == "true"
  })
}

test "an admin who is added at the start gets the first free name" {
  play(() => {
    (first, bo) = (signed_in("admin"), joined("bo"))
    _ = bo.send(renaming(bo, "ADMIN  3"))
    expect [added_admin("second"), added_admin("third")] == ["Admin 2", "Admin 4"]
    _ = first.send(renaming(first, "Ingrid"))
    expect added_admin("fourth") == "Admin"
  })
}

// Starts the server with another admin's address, and returns the name that they get.
fn added_admin(mailbox: Str) -> Text {
  kill()
  start(["ADMIN_EMAIL={mailbox}@example.com"])
  signed_in(mailbox).send(Server.account.my_name())
}

test "of several people who go for one name at once, just one gets it" {
  play(() => {
    (admin, ann, bo) = (signed_in("admin"), joined("ann"), joined("bo"))
    requests = [
      ann.new_call(renaming(ann, "Di")),
      bo.new_call(renaming(bo, "di")),
      admin.new_call(Server.people.invite("DI", "di@example.com", :researcher)),
    ]

    statuses = simulate(only: [], () => tasks.map_index(3, i => requests[i].send().status()))
    expect statuses.sorted() == [200, 400, 400]
    expect admin.send(Server.people.list()).count(it => it.name.lower_ascii() == "di") == 1
  })
}

test "wherever names are sorted, a number goes by its value" with test_tabs {
  play(() => {
    ann = joined("ann")
    (ash, _) = (add_marker(ann, "Ash 10", 1_000), add_marker(ann, "Ash 2", 2_000))
    for name in [Name("Core 10"), "core 2", "Core 9"] { _ = add_core(ann, name, [at(ash, 10)]) }
    in_order: List<Text> = ["core 2", "Core 9", "Core 10"]

    tab = ann.open_tab("/")
    expect tab.texts(css(".core-names a")) == in_order
    for address in [Text("/cores"), "/markers/{ash}"] {
      tab.visit(address)
      expect tab.texts(css("table .row-link")) == in_order
    }

    tab.visit("/revisions/{propose(ann, ash, 1_100)}")
    expect tab.texts(css(".effects .titled a")) == in_order
    tab.visit("/markers")
    tab.click("Marker")
    expect tab.texts(css("table .row-link")) == ["Ash 2", "Ash 10"]
  })
}
