# Notes

## Open questions
None.

## Rules that must always hold
Who may see and do what:
- People join only by invitation. A visitor sees nothing of the register, and everyone in the group sees every marker, core, saved sample and revision. Only curators and admins see email addresses.
- A **researcher** registers markers, adds cores, proposes revisions and withdraws their own. A **curator** also accepts and declines revisions, corrects or removes a marker's entry, and invites or disables researchers. An **admin** is a curator who also gives out roles.
- No change gives two people the same name, whether they're active, invited or disabled.

Ages:
- Within a core, a deeper marker is always older, and that includes its Surface. So two can't share a depth or an age, and no change of depths or of its year, and no revision, can make a core run backward.
- Only central ages put markers in order. Uncertainties don't count, and an estimate has none of its own.
- Between two markers, ages lie on a straight line, and deeper mud is never younger. No depth or sample has an age beyond its core's outermost markers. A slice is as deep as its exact middle.
- A year changes no age at or below its core's first registered marker, and none in another core. A core with no year gets its ages from registered markers alone.

Cores and markers:
- Only a core's owner changes its depths, its year or its samples. A curator or an admin would first have to become its owner.
- Nobody loses a core unless they gave it away, deleted it, or were disabled for the 14 days (336 hours) before, without a break. Only a curator or an admin can then hand it over. It counts as **taken**, and is never deleted, by any later owner.
- Every change to a core's depths, its year, its samples, its ages or its owner is written in its history, with who made it and when, and nothing is written there that didn't happen. A history is never edited, and goes only when its owner deletes the core.
- A sample is saved only with the label and depth in its line's first two columns.
- A marker that a core cites is never removed.
- Every change of a marker's name is on its record, with the old name, the new one, who and when. That record is never edited, and goes only when the marker is removed.

Revisions:
- Every age has a source, and every new source has something in it to read.
- A marker's age changes only when a curator accepts a revision, and then to just what was proposed.
- Before accepting, the curator sees which cores would shift, by how much, and whether any would run backward. The revision is checked against the depths and years as they stand when it's accepted. If its effect isn't the one that the curator was shown, nothing is saved, and they're asked to look again.
- An accepted revision changes the ages of exactly the samples that its curator was shown, each to the age shown, and its record of them never changes.
- Nobody's proposal is saved against figures that changed after they began typing, until they've been asked to look again.
- A proposal is never reworded or erased, and it's settled only once.

## Other rules
People:
- People can change or respell their own name, and their earlier work then shows the new one. A settled revision's cores and a handover keep the names of the time.
- A rename or an invitation with someone else's name is refused at the name's field, with no email address. An invitation can be sent again under the same name, and a withdrawn one frees its name.
- People who share a name in older data can each keep it as it's spelled, or take a free one, but can't respell it.
- An admin who is added at the start is called "Admin", or else the first free one of "Admin 2", "Admin 3" and so on.
- Disabling an account starts its 14 days' wait, unless it's already disabled, and enabling it ends that. One that's disabled in older data waits from the first start of a version that has waits.
- An owner hands over their own core at once. That doesn't make it a taken one, and nor does a handover in older data. Its year and its samples go with it.

Names and text:
- Names are compared among markers, among cores and among people, and labels within a core. Case, extra spaces, the kind of space, invisible characters, and U+2010 or U+2011 in place of a hyphen don't make one different. Other dashes do, and so does Turkish case.
- A new source, name or label, or a reason for declining, needs a character that isn't a space, a control character or one that Unicode calls ignorable. One in older data may stay: its core or marker can be edited, its list saved again and its revision accepted.
- Names and labels are sorted with numbers by their value, so "Core 2" comes before "Core 10", and case and accents don't count. Nor do stray spaces, except in a table whose columns can be sorted, as on the Cores screen.
- Every search ignores spaces around its text, and takes any run of spaces as one, in the text and in the name. The overview's keeps the charted cores whose name, lake or owner contains the text, whatever its case or accents.

Depths, ages and charts:
- Spare zeros after a depth's decimal point are ignored, as in 310.50, unless a marker's depth could be taken for thousands.
- Estimates are rounded to the nearest year, and a half goes to the older one.
- The overview charts each core that has a marker, even if that's only Surface. There's no chart until some core cites a registered marker.
- On any chart, from 320 px wide, the ages on the axis stand apart and aren't cut off, and there are at least two. A narrow chart keeps all its grid lines, and labels fewer of them.
- Unsaved depths, samples and proposals are kept for the account that typed them. Saving or canceling erases them, and so do six months unopened.

Markers:
- A marker can be removed only if no core cites it and no revision was ever proposed for it.
- A marker's screen lists its renames, newest first, if it has any. A change of case or spacing counts, and one of only the volcano or the notes doesn't.

The year cored:
- For 2024, a core's Surface is -74 ± 0 BP, and its source is "Cored in 2024". It counts among the core's markers on every screen and in every download.
- Surface isn't in the register, can't be revised, and isn't joined from core to core on the overview. A registered marker that's called "Surface" is an ordinary one.
- Surface is the neighbor above a core's first registered marker. So it limits that marker's age, a revision of that marker shifts the mud up to it, and a change of the year makes that revision's curator look again.
- A year that would turn its core backward is refused at the year's field.
- Each change of the year adds one entry to the history, with the old year and the new. So does adding a core that has a year.

Samples:
- A core's samples are saved as one pasted list, which may be empty. Editing starts from the saved list, and samples may overlap.
- A line is a label, exactly one tab or semicolon, and a depth (`20.25`) or a slice (`60-61`, with a hyphen or an en dash, top first and above its bottom). Spaces around any part and tabs at a line's end are ignored, and so is a line that has nothing else. A third column is refused, even if the first or second is empty. A label has no tab, semicolon, line feed or carriage return, but may have a rarer line break.
- One bad line refuses the whole list, with its number, counting blank lines, and why. So does a list that was changed elsewhere since editing began. The typing is kept.
- A save that changes something adds one entry to the history, counting the samples added, removed and moved, matched by exact label. The order of lines doesn't count.
- Deleting a core deletes its samples, and is stopped if they've changed since the owner saw them.
- A sample's age always follows the markers as they stand. One that's outside them, or in a core with none, is kept, and says why it has no age.
- Samples are listed by middle depth and then label. Their download has each one's label, top, bottom and age, and the name, age, uncertainty and source of each marker that the age rests on.
- "Date your samples" reads one depth or slice to a line, and any other line gets no age.

Revisions:
- A revision may change just the uncertainty or the source. Declining one takes a reason. A curator may accept their own, and the record names who proposed it and who accepted it.
- One that would turn a core backward can be proposed, and waits until the core's owner changes the depths or the year, or a curator declines it. Its alert names the depths, and also the year of each core whose Surface is the neighbor in the way.
- A proposer is stopped once, with their typing kept, for a change of the marker's age, uncertainty or source. That holds after Back, a reload or a closed tab, and if it was changed back. Canceling, or emptying every field, begins afresh.
- Several revisions of one marker can wait at once. Accepting one leaves the others open, and they're then measured from the new age.
- A sample shifts if its rounded age would change. A revision's screen gives their total, and for each citing core its owner, how many shift, and the largest shift with its direction. It says that only saved samples are counted. Any member can open a core's shifting samples, and download all the cores' at once.
- Cores that would run backward come first, flagged, with no sample figures, and add nothing to the total, which then says that they aren't counted, even once the revision is settled. The rest go by the size of that shift, largest first, and then by name. The decision comes straight after that table, above the cards.
- Accepting or declining saves nothing if the shifting samples aren't the ones that the curator was shown, down to a label or a depth. Changes to other samples never stop a decision.
- A revision that's accepted, declined or withdrawn goes on showing the cores and their samples as they stood then, even a core that has since been deleted. One that was settled in older data says that no samples were recorded.
