# The Shared Ash Layers

A climate group's register of dated ash layers, and of the lake cores that cite them. Researchers record the depths at which their cores contain each marker, and propose revised ages with sources. The app charts each core, keeps its samples and dates them along straight lines, and keeps a history of what has moved each core's ages. A core that's given the year it was cored is dated from its top, by a marker of its own called Surface. Before accepting a revision, a curator sees which cores and samples would shift, by how much, and whether any would run backward.

## Starting it

    ADMIN_EMAIL=you@example.com ADMIN_PASSWORD='a long password' stet run --watch

Open http://127.0.0.1:8081 and sign in with those. People join only by invitation, so invite researchers and curators from the People screen. With no mail settings, each invitation's link is printed in the terminal. An admin is also a curator, and any admin can demote or disable another.

When someone leaves, disable their account. After 14 days a curator can hand their cores to others, and those cores can then never be deleted.

Proposals have no limit, since every member was invited and can be disabled. Each settled one keeps the cores that cited its marker for good, at about 300 bytes a core. It also keeps its shifting samples in memory, even if it was withdrawn, which takes up to 30 MB for 100,000 with the longest labels.

`stet test` runs the tests, and `stet prove` the proofs. They need Node 22.15 or later and Chromium, and `stet test --scripts` needs Python 3 too. Run `stet accept` after changing a saved type.

## What's proved

Every change that the server can make keeps these rules, which are also checked as it's saved (src/rules.stet and src/*_rules.stet):
- Within a core, a deeper marker is always older, counting its Surface, and a marker that a core cites is never removed.
- Only a core's owner changes its depths, its year or its samples, or deletes it, and a deleted core leaves no samples.
- Only its owner hands a core over, unless their account is disabled and a wait of 14 days (336 hours) has passed. A curator then may. The start of that wait is never backdated or moved. That enabling the account ends the wait is checked on every change, and not proved.
- A core that anyone but its owner has handed over is marked for good, and is never deleted, so its history is never erased.
- No change gives a person a name that someone else has. Which spellings count as one name is only tested.
- A new source, name or label has a character that isn't a space, a control character or one that Unicode calls ignorable. Which characters those are is only tested. Odd blanks, such as a blank Braille cell, and look-alike letters can still pass. What's in older data may stay, and a proposal that was already waiting can be accepted with the source that it has.
- Each change of a marker's name adds one entry to its record, with the old name, the new one, who and when, and nothing else does. None is ever edited, and they go only with their marker.
- A marker's age changes only as a curator accepts an open revision, and then to just what was proposed.
- A proposal is never reworded or erased, and is settled only once: by a curator, or withdrawn by its proposer.
- A settled revision records every core that cited its marker at that moment, each once, with the depths and ages that the marker and its neighbors had there. A Surface counts as a neighbor.
- A core's history gets an entry when the core is added or handed over, when its depths, its year or its samples change, and when a marker in it gets a new age. Each new entry says truly what happened, who did it and when. For samples, it only counts those added, removed and moved. None is ever edited, and they go only with their core.
- A revision gets its record of shifting samples as it's settled, and that never changes.

What the server sends and accepts (src/):
- For a marker or an open revision, the page is sent every core that cites the marker, each once and as it stands, and no other. A revision in the waiting list names just the cores that it would shift.
- A marker is sent with every one of its renames, as it was saved, and no other.
- Accepting an open revision works exactly when a curator does it, the effect that their page sends back is still the true one, and no core would run backward. It changes no depth, no sample and no other marker.
- An acceptance changes the ages of just the samples on its record, each from and to the ages there. The curator's page had that record's summary. Making the summary is only tested: that it has every core's figures, and that its fingerprint changes if any shifting sample does.
- The download of an open revision is sent just the samples that would shift, with both ages, and none from a core that would run backward. A settled one's is sent its record.
- An owner whose form is up to date is refused a list of samples only if it can't be read, and what's saved is what was read. A saved list has 2,000 samples at most, and no two with one label. Reading the lines is only tested, including that a label and a depth come from a line's first two columns.
- An owner whose form is up to date is refused only depths that would run backward, or that name a marker that isn't in the register. The depths that are saved are the ones that were sent.
- Saving a core's details changes no depth, no sample, no marker and no other core. It adds one entry to the history if the year changed, and otherwise none.
- Adding a core, or saving its details, never gives it a year that's in the future, in UTC. An owner whose form is up to date, and who keeps the core's name, is refused only such a year, or one that would turn the core backward.
- A proposal is saved as it was sent, and only if the register still has the age, uncertainty and source that the page showed when Propose was pressed. If the page says how often those had changed when the typing began, it's also saved only if that count is still the same. That the count is right, and that the page sends it however the typing came back, is only tested.
- A core is sent with each of its markers at its own depth, and with the name, age and uncertainty that the register has, and with its samples as they were saved. It has no other marker, unless it has a year. Surface then comes first, at 0 cm, with no uncertainty and an age of 1950 minus that year.
- A core's history is sent with every event, and no other. That each is sent with the right person and date is only tested.

How the screens work out ages (share/, and three files in site/src/):
- A depth has an age only from a core's top marker to its bottom one, and always has one there. It's the year nearest to the straight line between the markers on each side, and deeper mud is never younger.
- A sample, whether it's saved or only typed, gets just the age at its exact middle. That age rests on the marker there, or on those on each side. Naming them in a table or a download is only tested.
- A year changes no age at or below the core's first registered marker.
- A core is flagged as running backward exactly when the new age would make it so, both on its card and in the summary. The range that's given for a marker's age is exactly the ages that no core is flagged for.
- A card's shift is the marker's own. Its chart is given the marker with the proposed age and uncertainty, between neighbors that are unchanged.
- A revision shifts no age beyond the neighboring markers, and none by more than the marker's own.
- A core's figures in a revision are the number of samples listed as shifting in it, and the largest of their shifts.

Where the proofs stop:
- They take Stet's libraries on trust to store rows, to say who is calling and to carry values to and from the page.
- They're about calls that finish. One that panics, or is too large for the server's limits, saves nothing. It isn't proved that this never happens.
- A list of shifting samples has all the right ones and no others, but that none is listed or counted twice is only tested.
- They judge one change at a time. In several steps, a curator can still disable a researcher, take their core 14 days later and change its depths, or swap two markers' names. The core's history and the markers' records then show it.
- The 14 days are by the server's clock.
- They cover this release's changes. Rows that are already there are checked at the start, but only for cores that run forward and revisions whose marker exists.
- They don't cover what a screen draws, or what a download writes.

## What's only tested

- All that the screens draw or download: that each core which is sent gets a card, the wording, the charts' positions, the rates in years per centimeter, reading a pasted line as a depth or a slice, the sources in a download, the total of shifting samples and what it says it leaves out, that an opened row gets its own core's, the searches, reading a marker's depth, and that no line on the overview joins two Surfaces. That the ages on an axis stand apart is measured in Chromium, at eight widths from 320 px.
- That a change to other samples doesn't stop a decision. That a declined or withdrawn revision's record of samples is true is checked as it's saved.
- The register's list of markers, that the lists of cores and revisions leave none out, the badges in a list of revisions, and the order of every list.
- That the server allows the other things that it should, such as adding a core, proposing, declining, handing over and taking a free name. That disabling an account starts its wait, which nothing but enabling it ends, and the time that curators are told. The name that a new admin gets.
- That visitors are refused everything but signing in and choosing a password, and that only curators can tell an email address. The compiler also keeps the register's modules from reading an account (package.stet). Everyone in the group may read every other row, so no table is private.
- That no registered marker's age is in the future, that a core is handed only to someone in the group, and who may invite, disable or give a role. A marker's or a core's new name is checked against the others as it's saved.
- Screens that are out of date, unsaved depths and proposals that outlast a reload, people acting at once, lost replies, crashes and restarts. src/model.tests and src/ownership_model.tests also compare the server with plain models, on generated steps.
- Older data. test/before_waits.py starts the built server on data from before handovers had a wait, which has a disabled account and two people with one name. test/before_samples.py and src/before_samples.tests start on data from before cores had samples. test/before_years.py starts on data from before they had a year, and compares the replies with that version's. test/before_readable.py starts on data whose names, sources and label show nothing.
- Size. test/large_group.py runs 200 markers, 1,000 cores and 150 settled revisions through the built server, but not through the page. A decision sends the whole review back, so a marker that over 10,000 cores cite could need a higher `largest_review` in src/routes.stet. test/many_samples.py does the same with 50 cores of 2,000 shifting samples, at the longest labels. By hand, a revision was accepted with 300,000 such samples, and with a million short ones. With 400,000 long ones it couldn't be accepted, declined or withdrawn, for a request's `memory` limit, which is Stet's default.

## Finding your way

NOTES.md has the rules in a user's words, and the open questions. share/ has the age model, a core's Surface, the list of samples, and a revision's effect on them. src/ is the server: state.stet is what's saved, rules.stet and the *_rules.stet files are how that may change, standing_checks.stet is what a curator has to be shown, and access.stet is who may do what. site/src/ has a file for each screen. src/lakes.tests builds a realistic register to take screenshots of.

The page uses Stet's look, data_table, dialog, drafts, toasts, combobox, avatar and icons. Names are sorted by text_order, and searched by text_search. Stet has no part for charts, so those are plain SVG. These parts were left:
- zoomable would scale a chart's labels with it and take over the pointer, which reads off ages. A revision's charts are already cropped to what shifts.
- data_table's grid saves each cell as it's edited, but a core's depths have to be saved together, so they're a form. So do its samples, which are one pasted text.
- tabs and menus would hide things that fit on the screen, and tooltips follow an element, where a chart's readout follows a depth.
- relative_time suits a feed, and this is a record that people cite by date.

## Putting it online
Stet's pages are experimental.

For a hosting service, run `stet release --verify --target x86_64-linux-gnu` and then `stet deploy docker`, which adds a Dockerfile and out/backup. Ship everything in out/, and give it these settings. `stet doc DEPLOY BACKUPS` has the rest.
- HOST=0.0.0.0 serves other machines, and PORT is 8080 by default. HOSTS lists the names that people call it by, separated by commas, such as notes.example.com or a router's nas.lan or nas.fritz.box. The server refuses any other, apart from an address or a local name such as localhost.
- STET_BEHIND_PROXY=https says that a proxy in front of it handles TLS. With no proxy, as on a local network, set it to `none`. Passwords and cookies then travel unencrypted.
- DATA is the folder that it saves in, which has to be on a disk that lasts. After the first start, set DATA_THERE=1, so that it won't start empty if that disk is missing. Back it up with `out/backup --from FOLDER --to NEW_FOLDER`, and never with cp.
- ADMIN_EMAIL and ADMIN_PASSWORD add an admin. Use an address that's yours, since its mail can reset the password. If no admin can sign in, a new address adds another.
- SMTP is the mail relay's HOST:PORT, and SMTP_LOGIN is user:password@HOST if it needs a login. MAIL_FROM is the sender's address, and SITE_URL is where a mail's links lead.
