# The Shared Ash Layers

This is a climate group's register of dated ash layers, and of the lake cores that contain them. It shows how a new age for one layer would shift every core, before anyone accepts that age.

- A **core** is a column of mud from a lake's bed. Deeper mud is older.
- A **marker** is a layer of volcanic ash with a known age. It gives the same date to every core in which it's found, and the mud between two markers is dated along a straight line.
- **BP** means calendar years before 1950, so 1,000 BP is the year 950, and 2024 is -74 BP.
- A **sample** is a labeled depth or slice of a core.
- A **revision** proposes a new age for a marker. It can't be accepted if a core would **run backward**, with a deeper marker that's no older than one above it.

Researchers record their own cores and propose revisions, and curators decide on them. An admin is a curator who also gives out roles.

## Starting it

With Stet installed, run this in the project's folder:

    ADMIN_EMAIL=you@example.com ADMIN_PASSWORD='a long password' stet run --watch

When it prints `Open http://127.0.0.1:8081`, go there and sign in with that address and password. The register is saved in data/. Others join only by invitation, from the People screen. With no mail settings, each invitation's link is printed in the terminal.

## An example

You can do all of this as the admin, in an empty register.

1. Under **Markers**, press **Register a marker**. Enter the name `Top`, the age `1000`, the uncertainty `10` and the source `A paper`, and press **Register**. Do the same for `Base`, with the age `3000`.
2. Under **Cores**, press **Add a core**, name it `Lake`, and press **Add core**.
3. Press **Record depths**. In **Add a marker**, type and pick Top, and give it `10` cm. Add Base at `110` cm, and press **Save depths**. Lake is now dated from 1,000 to 3,000 BP.
4. Under **Date your samples**, type `60`. It's halfway between the markers, so its age is 2,000 BP. A depth of `200` gets "No age", since it's below the bottom marker. Nothing that you type there is saved or sent.
5. To keep a sample, press **Add samples**, type `S1; 60`, and press **Save samples**. S1 is listed at 2,000 BP.
6. Under **Markers**, open Base and press **Propose a revision**. Try `900` as the new age, and you're told "Lake would run backward." Enter `3200` instead, with the uncertainty `10` and the source `A newer paper`, and press **Propose**.
7. The revision's screen says "1 core would shift, and none would run backward." Lake's card says "Up to 200 years older", and its one sample would be 100 years older.
8. Press **Accept**, and open Lake from its card. S1 is now at 2,100 BP, and Lake's history says who accepted the revision.

To date the mud above a core's first marker, give its year cored in **Edit details**. The core then has a marker of its own at 0 cm, which is called **Surface**.

## Limits

What you can enter:
- Ages are whole years, up to 5,000,000 BP and never in the future. An estimate has no uncertainty of its own. Depths run from 0 to 100,000 cm, with one decimal for a marker and two for a sample.
- A marker's depth such as `1.500` is refused, since some languages read it as 1,500. A sample's depth can't have a comma.
- A core has up to 2,000 samples, with labels of up to 40 characters. Names have up to 100, lakes and volcanoes 200, sources 500, and notes 4,000.
- A year cored runs from 1900 to the present one in UTC. A core can't have one if it cites a marker at 0 cm, or ash from that same year or later.
- Names and labels have to differ, but look-alikes get through, such as `Işık` and `IŞIK`, a Cyrillic а for a Latin one, or `KRA–24` with an en dash beside `KRA-24`. So do a blank Braille cell, a character that reverses a name's direction, and a rare line break such as U+2028 in a label.

What may surprise you:
- A download puts a ' before a label that a spreadsheet would change, so `007`, `1.10` and `10-11` become `'007`, `'1.10` and `'10-11`. A script that matches on labels has to take it off.
- Saving a list of samples replaces the last one for good. The history only counts what changed.
- Depths, samples and proposals that you haven't saved stay on your device, but are erased once nobody has opened them for six months.
- The Cores screen sorts names as they were typed, so a stray space or a no-break hyphen can put one out of order. The overview's search doesn't find a core that has no markers.
- A marker's "History of its age" goes by when revisions were proposed, so its top entry may not be the age in force.
- A core's history keeps a marker's old name, and only the marker's screen shows the rename. A person's renames aren't recorded at all.
- If an invitation can't be delivered, only the server's log says so.
- When someone leaves, disable their account. A curator can hand their cores to others only after 14 days, and those cores can then never be deleted. Any admin can demote or disable another.

Size:
- With 1,000 cores, a screen can take about 5 seconds. A marker that over 10,000 cores cite may need a higher `largest_review` in src/routes.stet.
- Proposals have no limit. Each settled one, even if it was withdrawn, keeps its cores and shifting samples for good, which takes up to 30 MB of memory for 100,000 samples.
- A revision that shifts 300,000 samples with the longest labels was accepted. With 400,000, it couldn't be accepted, declined or withdrawn, and stayed in the waiting list.
- Over plain HTTP under a name such as nas.lan, a sixth window in view made a save take over 20 seconds.

## What's proved

`stet prove` shows that these hold for every input:
- No change makes a core run backward, or removes a marker that a core cites.
- A depth has an age just from a core's top marker to its bottom one. That's the year nearest to the straight line, and deeper mud is never younger. A slice is dated at its exact middle.
- Only a core's owner changes its depths, its year or its samples, or deletes it. Nobody else hands it over, except a curator once its owner's account is disabled and a wait of 14 days has passed. Such a core is never deleted.
- A marker's age changes only when a curator accepts an open revision, and then to just what was proposed. A proposal is never reworded or erased, and is settled only once.
- An open revision's page is sent every core that cites the marker, as it stands. A core is flagged exactly when it would run backward.
- Accepting an open revision works exactly when a curator does it, the effect that their page sends back is still the true one, and no core would run backward. It changes the ages of just the samples on its record.
- Each change of a core's depths, year, samples, ages or owner is truly recorded in its history, and so is each rename on a marker's record. Neither is ever edited.
- No change gives a person someone else's name, and every new source, name and label has a character that can be read. Which spellings are one name, and which characters can be read, is only tested.

The proofs trust Stet's libraries and the server's clock. They cover this release's calls that finish, and one that panics or is too large saves nothing. They judge one change at a time. In several steps, a curator can still disable a researcher, take their core 14 days later and change it, which its history then shows. Older rows are checked at the start, but only for cores that run forward and revisions whose marker exists.

Three rules are checked on every change, and aren't proved. Enabling an account ends its wait, a marker's or a core's new name differs from the others, and a declined or withdrawn revision's record of samples is true.

## What's only tested

- Everything that a screen draws or a download writes is only tested, and so are the searches, the order of lists, and reading typed depths and pasted lines.
- So is the summary of shifting samples that a curator sees and sends back, and that no sample is counted twice.
- So are signing in, invitations, roles, starting a disabled account's wait, keeping visitors out, and keeping email addresses from researchers.
- So are most of the things that the server should allow, such as adding a core or proposing, and refusing a marker's age that's in the future.
- So are unsaved typing, people acting at once, lost replies, crashes, older data and size. Scripts run 1,000 cores, and 100,000 samples, through the built server.

`stet test` runs the tests, including the example above. They need Node 22.15 or later and Chromium, and `stet test --scripts` needs Python 3 too.

## Working on it

NOTES.md has the rules that this page leaves out, and AGENTS.md says where the code is.

The page uses Stet's look, data_table, dialog, drafts, toasts, combobox, avatar and icons. Stet has no part for charts, so those are plain SVG. These parts were left:
- zoomable would scale a chart's labels and take over the pointer, which reads off ages.
- data_table's grid saves each cell as it's edited, but a core's depths, like its samples, have to be saved together.
- tabs and menus would hide things that fit on the screen, and tooltips follow an element, where a chart's readout follows a depth.
- relative_time suits a feed, and this is a record that people cite by date.

## Putting it online
Stet's pages are experimental.

For a hosting service, run `stet release --verify --target x86_64-linux-gnu` and then `stet deploy docker`, which adds a Dockerfile and out/backup. Ship everything in out/, and give it these settings. `stet doc DEPLOY BACKUPS` has the rest.
- HOST=0.0.0.0 serves other machines, and PORT is 8080 by default. HOSTS lists the names that people call it by, separated by commas, such as notes.example.com or a router's nas.lan or nas.fritz.box. The server refuses any other, apart from an address or a local name such as localhost.
- STET_BEHIND_PROXY=https says that a proxy in front of it handles TLS. With no proxy, as on a local network, set it to `none`. Passwords and cookies then travel unencrypted.
- DATA is the folder that it saves in, which has to be on a disk that lasts. After the first start, set DATA_THERE=1, so that it won't start empty if that disk is missing. Back it up with `out/backup --from FOLDER --to NEW_FOLDER`, and never with cp.
- ADMIN_EMAIL and ADMIN_PASSWORD add an admin. Use an address that's yours, since its mail can reset the password. If no admin can sign in, a new address adds another.
- SMTP is the mail relay's HOST:PORT, and SMTP_LOGIN is user:password@HOST if it needs a login. MAIL_FROM is the sender's address, and SITE_URL is where a mail's links lead.
