# Notes

## Open questions
None.

## Rules that must always hold
Who may see and do what:
- People join only by invitation.
- A visitor sees nothing of the register. Everyone in the group sees every marker, core, saved sample and revision.
- Only curators and admins see email addresses.
- A **researcher** registers markers, adds cores, records depths and samples in their own cores, proposes revisions and withdraws their own.
- A **curator** also accepts and declines revisions, corrects or removes a marker's entry, and invites or disables researchers.
- An **admin** is a curator who also gives out roles.
- No change gives two people the same name, whether they're active, invited or disabled.

Ages:
- Within a core, a deeper marker is always older. That includes its Surface. No change of depths or of its year, and no revision, can make a core run backward.
- Only central ages put markers in order. Uncertainties don't count, and an estimate has none of its own.
- Between two markers, ages lie on a straight line.
- No age is estimated above a core's top marker or below its bottom one.
- No sample has an age beyond its core's outermost markers, and a deeper one is never younger. A slice is as deep as its exact middle.
- A year changes no age at or below its core's first registered marker, and none in another core. A core with no year gets its ages from registered markers alone.

Cores:
- Only a core's owner changes its depths, its year or its samples. A curator or an admin would first have to become its owner.
- Nobody loses a core unless they gave it away, deleted it, or were disabled for the 14 days (336 hours) before, without a break. Only a curator or an admin can then hand it over, and it counts as **taken**.
- A core that was taken is never deleted, by any later owner, so its history is never erased.
- Every change to a core's depths, its year, its samples, its ages or its owner is written in its history, with who made it and when, and nothing is written there that didn't happen.
- A core's history is never edited, and goes only when its owner deletes the core.
- A marker that a core cites is never removed.
- A sample is saved only with the label and depth in its line's first two columns.

Markers:
- Every change of a marker's name is on its record, with the old name, the new one, who and when.
- That record is never edited, and goes only when the marker is removed.

Revisions:
- Every age has a source, and every new source has something in it to read.
- A marker's age changes only when a curator accepts a revision, and then to just what was proposed.
- Before accepting, the curator sees which cores would shift, by how much, and whether any would run backward.
- A revision is checked against the depths and years as they stand when it's accepted. If its effect isn't the one that the curator was shown, nothing is saved, and they're asked to look again.
- An accepted revision changes the ages of exactly the samples that its curator was shown, each to the age shown, and its record of them never changes.
- Nobody's proposal is saved against figures that changed after they began typing, until they've been asked to look again.
- A proposal is never reworded or erased, and it's settled only once.

## Other rules
- Ages are whole calendar years before 1950 (BP), so a later eruption has a negative age. None is in the future or over 5,000,000 years.
- Depths are centimeters, from 0 to 100,000. A marker's has one decimal place, and a sample's has two. More zeros after a decimal point are ignored, as in 310.50. But a marker's depth such as 1.500, which some languages would read as 1,500 cm, is refused.
- Markers' depths, a core's samples and a proposal that are typed and not saved stay on that device, for that account, until they're saved or canceled, or nobody has opened them for six months.
- An owner hands over their own core at once, and that doesn't make it a taken one. Nor does a handover in older data.
- Enabling an account ends its 14 days' wait, and disabling it again starts a new one. Disabling one that's already disabled changes nothing. One that's disabled in older data waits from this version's first start.
- A taken core's owner can still rename it, hand it on, and change or clear its depths, its year and its samples.
- Two markers in a core can't share a depth or an age. A tie counts as running backward.
- Estimates are rounded to the nearest year, and a half goes to the older one.
- A marker can't be given another's name, and nor can a core or a person. Case, extra spaces, the kind of space, invisible characters, and U+2010 or U+2011 in place of a hyphen don't make a name different. Other dashes do, and so does Turkish case, as in `Işık` and `IŞIK`.
- A new source, name or label, or a reason for declining, needs a character that isn't a space, a control character or one that Unicode calls ignorable. One in older data may stay: its core or marker can be edited, its list saved again and its revision accepted.
- A marker can be removed only if no core cites it and no revision was ever proposed for it. Its renames don't keep it from being removed.
- A marker's screen lists its renames for the whole group, newest first, if it has any. A change of case or spacing counts, and one of only the volcano or the notes doesn't.
- A revision that would turn a core backward can be proposed, and waits until the core's owner changes the depths or the year, or a curator declines it.
- Such a revision's alert names the depths, and also the year of each core whose Surface is the neighbor in the way.
- A curator may accept their own revision. The record names who proposed it and who accepted it.
- Proposals have no limit, since every member was invited and can be disabled.
- A revision may change just the uncertainty or the source. Declining one takes a reason.
- If a marker's age, uncertainty or source changes after someone has begun to type a proposal for it, their next press is stopped, and their typing is kept. That holds after Back, a reload or a closed tab, and if it was changed back. Canceling, or emptying every field, begins afresh.
- Several revisions of one marker can wait at once. Accepting one leaves the others open, and they're then measured from the new age.
- A settled revision goes on showing its effect on the cores as they stood then, even one that has since been deleted.
- People can change their own name, and their earlier work then shows the new one. A settled revision's cores and a handover keep the names of the time.
- A rename or an invitation with someone else's name is refused at the name's field, with no email address. People may respell their own name, an invitation can be sent again under the same name, and a withdrawn one frees its name.
- People who share a name in older data still sign in and work. Either can keep that name as it's spelled, or take a free one, but can't respell it.
- An admin who is added at the start is called "Admin", or else the first free one of "Admin 2", "Admin 3" and so on.
- Names and labels are sorted with numbers by their value, so "Core 2" comes before "Core 10". Case and accents don't count. The Cores screen goes by each name as it was typed, so a stray space or a no-break hyphen can put one out of order there.
- Every search ignores spaces around its text, and takes any run of spaces as one, in the text and in the name.
- On any chart, from 320 px wide, the ages on the axis stand apart and aren't cut off, and there are at least two. A narrow chart keeps all its grid lines, and labels fewer of them.
- The overview's search keeps the cores whose name, lake or owner contains the text, whatever its case or accents. It looks among the cores in the chart, which are those that have a marker, even if that's only Surface. There's no chart until some core cites a registered marker.

The year cored:
- A core may have a year, from 1900 to the present one in UTC. It's one of the core's details, and stays with the core when that's handed over.
- With a year, the core's top marker is its own Surface, at 0 cm. For 2024 that's -74 ± 0 BP, and its source is "Cored in 2024". It counts among the core's markers on every screen and in every download.
- Surface isn't in the register, can't be revised, and isn't joined from core to core on the overview. A registered marker may still be called "Surface", and is then an ordinary one.
- A year that would turn its core backward is refused at the year's field. That's if the core cites a marker at 0 cm, or one from that year or later. While a core has a year, a marker can't be put at 0 cm in it.
- Each change of the year adds one entry to the history, with the old year and the new. So does adding a core that has a year.
- Surface is the neighbor above a core's first registered marker. So it limits that marker's age, a revision of that marker shifts the mud up to it, and a change of the year makes that revision's curator look again.

Samples:
- A core's samples are saved as one pasted list of up to 2,000, which replaces the last and may be empty. Editing starts from the saved list.
- A line is a label, exactly one tab or semicolon, and a depth (`20.25`) or a slice (`60-61`, with a hyphen or an en dash, top first and above its bottom). Spaces around any part and tabs at a line's end are ignored, and so is a line that has nothing else. A third column is refused, even if the first or second is empty, and so is a comma in a depth.
- A label has 1 to 40 characters, of which one has to show, and no tab, semicolon, line feed or carriage return. A rarer line break, such as U+2028, is let through. It's unique in its core, compared as names are. Samples may overlap.
- One bad line refuses the whole list, with its number, counting blank lines, and why. So does a list that was changed elsewhere since editing began. The typing is kept.
- A save that changes something adds one entry to the history, counting the samples added, removed and moved, matched by exact label. The order of lines doesn't count.
- Samples go with their core when it's handed over or deleted. A deletion is stopped if they've changed since the owner saw them.
- A sample's age always follows the markers as they stand. One that's outside them, or in a core with none, is kept, and says why it has no age.
- Samples are listed by middle depth and then label. Their download has each one's label, top, bottom and age, and the name, age, uncertainty and source of each marker that the age rests on.
- "Date your samples" reads one depth or slice to a line, and never sends them to the server. A line with a comma in it gets no age.

Samples in a revision:
- A sample shifts if its rounded age would change. A revision's screen gives their total, and for each citing core its owner, how many shift, and the largest shift with its direction. It says that only saved samples are counted.
- Cores that would run backward come first, flagged, with no sample figures, and add nothing to the total, which then says that they aren't counted, even once the revision is settled. The rest go by the size of that shift, largest first, and then by name. The decision comes straight after that table, above the cards.
- Any member can open a core's shifting samples, and download all the cores' at once.
- Accepting or declining saves nothing if the shifting samples aren't the ones that the curator was shown, down to a label or a depth. Changes to other samples never stop a decision.
- A revision that's accepted, declined or withdrawn goes on showing its samples as they stood then. One that was settled in older data says that none were recorded.
