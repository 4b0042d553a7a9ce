import ./rule_breaking {
  broken_rule, broken_rule_from, cored_in, dated, proposal_by, redate, settle, settle_on,
  upper_standing,
}

type Misreport =
  | dating
  | left_out
  | twice
  | made_up
  | core_name
  | owner
  | depth
  | uncertainty
  | above
  | below
  | below_age

fn misreported(mistake: Misreport) -> Standing {
  var standing = upper_standing()
  true_one = copy standing.citations[0]
  match mistake {
    :dating => standing.dating = dated(1_001)
    :left_out => standing.citations.clear()
    :twice => standing.citations.push(true_one)
    :made_up => standing.citations.push(Citation { ..true_one, core_id: "pond" })
    :core_name => standing.citations[0].core_name = "Another"
    :owner => standing.citations[0].owner = "Bo"
    :depth => standing.citations[0].bracket.tie.depth = 11
    :uncertainty => standing.citations[0].bracket.tie.uncertainty = 11
    :above => standing.citations[0].bracket.above = true_one.bracket.below
    :below => standing.citations[0].bracket.below = none
    :below_age => standing.citations[0].bracket.below =
      true_one.bracket.below.map(tie => Tie { ..tie, age: 2_001 })
  }

  standing
}

test "a proposal stays as it was made, and is settled once" {
  rule = "a proposal stays as it was made, and is settled once"
  expect broken_rule("ann", db => db.revisions.put("new", proposal_by("ann", 900))) is none
  expect broken_rule("ann", db => db.revisions.put("new", proposal_by("bo", 900))) == rule
  expect broken_rule("bo", db => db.revisions.put("small", proposal_by("bo", 900))) == rule
  expect broken_rule("bo", db => db.revisions.put("closed", proposal_by("bo", 1_200))) == rule
  expect broken_rule("cy", db => settle(edit db, "closed", "cy", :declined)) == rule
  expect broken_rule("cy", db => db.revisions.remove("small")) == rule
}

test "a curator decides, and a proposer withdraws" {
  rule = "a curator decides, and a proposer withdraws"
  expect broken_rule("bo", db => settle(edit db, "small", "bo", :withdrawn)) is none
  expect broken_rule("cy", db => settle(edit db, "small", "cy", :declined)) is none
  expect broken_rule("cy", db => settle(edit db, "small", "cy", :withdrawn)) == rule
  expect broken_rule("cy", db => settle(edit db, "small", "ann", :declined)) == rule
  expect broken_rule("bo", db => settle(edit db, "small", "bo", :declined)) == rule
  expect broken_rule("bo", db => settle(edit db, "same", "bo", :accepted)) == rule

  // An acceptance has to take effect.
  expect broken_rule("cy", db => settle(edit db, "small", "cy", :accepted)) == rule
}

test "a revision is settled on the cores as they stand" {
  rule = "a revision is settled on the cores as they stand"
  for mistake in Misreport.all {
    standing = misreported(mistake)
    expect broken_rule("cy", db => settle_on(edit db, "small", "cy", :declined, standing)) == rule
    expect broken_rule("cy", db => {
      settle_on(edit db, "small", "cy", :accepted, standing)
      redate(edit db, "upper", 1_500, "small")
    }) == rule
  }
}

test "a revision is settled on the Surface that the core has" {
  rule = "a revision is settled on the cores as they stand"
  cases: List<(Year?, Text?)> = [(2024, none), (2000, rule), (none, rule)]
  for (year, verdict) in cases {
    var standing = upper_standing()
    standing.citations[0].bracket.above = year.map(it => surface.tie_of(it))
    expect broken_rule_from(cored_in(2024), "cy", db => {
      settle_on(edit db, "small", "cy", :declined, standing)
    }) == verdict
  }
}

test "a revision's marker exists" {
  var stray = proposal_by("bo", 900)
  stray.proposal.marker_id = "missing"
  expect broken_rule("bo", db => db.revisions.put("new", stray)) == "a revision's marker exists"
}
