# Reviews

## 9 January 2027, at 97a7915

I found four small bugs. None gives a wrong age for a saved depth, loses data, or lets someone change what isn't theirs.

I tried the built server, with its page in Chromium, and some scenes:
- Years and Surface at their edges, odd numbers in three languages, and odd names, labels, pasted lines and searches.
- Visitors and other members, forms that are out of date, restored drafts, lost replies, restarts, 60 races between a year and an acceptance, and 1,600 random steps on the page.
- 50 cores of 2,000 samples, a core of 200 markers and 100,000 cm, and 1,000 cores. With those 1,000, the screens that I opened took under 3 s, and the search about 1 s.

### Bugs, worst first

1. **After Back or a reload, a proposer isn't asked to look again.**
   - Input: a marker is at 1,000 ± 10. Bo types a proposal of 1,000 ± 5, meaning to change only the uncertainty, and clicks Overview. Cy accepts Ann's revision of that marker to 1,200. Bo presses Back, which restores his typing, and then Propose. Reloading the form after Cy's acceptance does the same.
   - Right: he's stopped once, as he is if he stays on the form. NOTES.md: "If a marker is revised while someone types a proposal for it, they're asked to look again before it's saved."
   - Seen: it's saved at the first press, as "200 years younger", which would undo Ann's revision. The form had the new figures, but no notice that they'd changed. The revision's screen also lacks its warning that the proposer was looking at another age.
2. **A line of three columns is saved if its first or second is empty.**
   - Input: in "Edit samples", paste `⇥60⇥61`, where ⇥ is a tab. That's a spreadsheet's row of label, top and bottom, with no label. Or paste `B⇥⇥70`.
   - Right: the list is refused at that line, as `A⇥5⇥6` is. NOTES.md: "A third column is refused", and a label has 1 to 40 characters.
   - Seen: Lake gets a sample called "60" at 61.0 cm, dated 2,020 BP, where the slice's middle is 2,010. B is saved at 70.0 cm.
3. **Names that differ only in Turkish case count as different.**
   - Input: Ann renames herself `Işık`, and Bo renames himself `IŞIK`. Or register the markers `İznik` and `iznik`, or add cores with either pair of names.
   - Right: the second is refused. NOTES.md says that case doesn't make a name different.
   - Seen: both are saved. So are the cores `KRA-24` and `KRA－24`, with a full-width hyphen, though the kind of hyphen isn't meant to count either.
4. **A label can have a line break, or nothing that shows.**
   - Input: a label with U+2028, U+0085 or a vertical tab between two letters, or one that's just U+0001.
   - Right: refused. NOTES.md says that a label has no line break, and that one of its characters has to show.
   - Seen: each is saved.

### For the owner to decide

I saw each of these. They're gaps that README.md or NOTES.md names, or choices that you may have wanted.

- **Should replaced samples be recoverable?** The history keeps only counts, as in "removed 4 samples", while old depths and years can be read back from it. A curator who disabled Ann and took Lake 14 days later could empty its samples for good, although a taken core can't be deleted.
- **Should a name that only looks like a colleague's be refused?** Bo can call himself U+202E followed by `nna`, and the list of cores then shows "ann" as the owner of his. `аnn` with a Cyrillic а is allowed too, and so is `KRA–24` with an en dash beside `KRA-24`.
- **Should a download keep a label exactly?** The labels `007`, `1.10` and `10-11` come out as `'007`, `'1.10` and `'10-11`. That keeps a spreadsheet from changing them, but a script that matches on labels will miss them, and nothing says so.
- **Should a core's history show that one of its markers was renamed?** After a curator swapped the names Middle and Lower, Pond's table had Lower at 40 cm, while its history still said "Middle at 40.0 cm". Only the markers' screens explain it.
- **Should "History of its age" go by when revisions were accepted?** It's ordered and dated by when they were proposed. Propose 9,100 and then 9,200, and accept them in the other order. The top entry is then "9,200, Accepted", while the age is 9,100.
- **Should a core have a year if it cites ash from that same year?** One cored in 2010, with that spring's ash at 0.5 cm, is refused its year. This is the open question in NOTES.md.
- **Should the overview's search mention a core that has no markers?** Typing such a core's exact name gives "No core matches".
- **Should withdrawn proposals keep their samples?** With 100,000 samples at the longest labels, a researcher proposed and withdrew 20 times in 2 s. The server went from 72 to 590 MB of memory, and its data from 52 to 686 MB. Disabling that researcher wouldn't remove those records.
- **Should a revision that's too large to accept still be possible to close?** With 400,000 such samples, declining and withdrawing are refused for memory too, so it stays in the waiting list.

## 9 January 2027, a second review, at 26e475b

I looked where the review above didn't, and found three small bugs, all in how things are found or shown. None gives a wrong age, loses data, or lets someone change what isn't theirs. The code hasn't changed since that review, so its four bugs are still open.

I tried the built server, with its page in Chromium, and one scene. Apart from what's listed below, these held up:
- About 250,000 ages in the downloads of saved samples, shifting samples and every centimeter. They came from 36 random cores and 12 revisions, and all matched exact fractions worked out apart from the app.
- Invitations that are repeated, expired or disabled, odd addresses, a mail relay that's slow, defers or refuses, and a crash with mail waiting. Also disabling or demoting someone whose page is open.
- A data file that's cut short, changed by a bit or missing, and a second server on the same data. Each stops the start, with the reason. A linked data folder works.
- Double clicks, going Back between two revisions or with a deletion waiting, drafts in two tabs and two accounts, plain HTTP under a local name, the chart's readout, and phone widths.
- 200 waiting revisions over 1,000 cores, where the screens that I opened took 3 s at most. With 400 more, all of a marker that every core cites, a core's screen took 5 s. Also a core of 1,000 markers, and one with 3,000 entries in its history.

I didn't try a release, Docker or a backup.

### Bugs, worst first

1. **A stray space hides a marker or a core from a search.**
   - Input: register `Hekla  4`, with two spaces, which the screens show as "Hekla 4". In a core's depths, type `Hekla 4` in "Add a marker". Or type `Lower ` there, with a space after it, as a paste or a phone's keyboard leaves. Or add `Core  3` with a marker, and search the overview for `Core 3`.
   - Right: each is found. NOTES.md says that extra spaces don't make a name different, and the Cores screen's own search does find `Core  3`.
   - Seen: no marker is offered, yet registering `Hekla 4` is refused as "already in the register". The overview says "No core matches “Core 3”".
2. **The Cores screen puts some names out of order.**
   - Input: add `Core 1`, `Core 10`, ` Core 2` with a space before it, and `Core  3` with two inside. Or add `K-2`, `K-10`, and `K‑3` with a no-break hyphen (U+2011).
   - Right: 1, 2, 3, 10, as the overview has them. NOTES.md says that numbers sort by their value, and that extra spaces and the kind of hyphen don't make a name different.
   - Seen: Core 2, Core 3, Core 1, Core 10, with nothing on the screen to say why. The others come as K-2, K-10, K‑3.
3. **On a phone, the ages along a core's chart can run together.**
   - Input: open a core with markers at 10,900 and 15,100 BP, in a window 360 px wide. At 390 px, a core from its Surface to 2,080,000 BP does it too.
   - Right: the ages on the axis can be read.
   - Seen: each overlaps the next, so that the axis reads "10,00011,00012,00013,000…".

### For the owner to decide

I saw each of these.

- **Should a person's renames be on record, as a marker's are?** NOTES.md says that earlier work shows the new name. Cy accepted Bo's revision and took another name, and Bo then took "cy". The revision now lists "cy" as its proposer, and no screen says that a name changed hands.
- **Should a name or a source have to show something, as a label does?** A curator named just U+3164 appears in a history as a blank before "accepted a revision of Top". A source of just U+200E is saved and can be accepted, so an age can have no source that anyone can read. A core can be named just a soft hyphen.
- **Should a curator be told when an invitation can't be delivered?** The relay refused a mistyped address for good. The person stayed in the list as invited, and only the server's log said so.
- **Should unsaved depths and samples last for good?** NOTES.md says that they stay until they're saved or canceled, but Stet erases a draft that nobody has opened for six months. With the browser's clock moved on, typed samples came back after 100 days, and were gone 220 days after that.
- **Does plain HTTP have to work with six windows in view?** Under a local name such as nas.lan, which README.md allows, a save in the sixth took 23 s. Five windows were fine, and so were ten tabs in one window, and ten windows at 127.0.0.1.
