# Reviews

## 9 January 2027, at 97a7915

I found four small bugs. None gives a wrong age for a saved depth, loses data, or lets someone change what isn't theirs.

I tried the built server, with its page in Chromium, and some scenes:
- Years and Surface at their edges, odd numbers in three languages, and odd names, labels, pasted lines and searches.
- Visitors and other members, forms that are out of date, restored drafts, lost replies, restarts, 60 races between a year and an acceptance, and 1,600 random steps on the page.
- 50 cores of 2,000 samples, a core of 200 markers and 100,000 cm, and 1,000 cores. With those 1,000, the screens that I opened took under 3 s, and the search about 1 s.

### Bugs, worst first

1. **After Back or a reload, a proposer isn't asked to look again.**
   - Input: a marker is at 1,000 ± 10. Bo types a proposal of 1,000 ± 5, meaning to change only the uncertainty, and clicks Overview. Cy accepts Ann's revision of that marker to 1,200. Bo presses Back, which restores his typing, and then Propose. Reloading the form after Cy's acceptance does the same.
   - Right: he's stopped once, as he is if he stays on the form. NOTES.md: "If a marker is revised while someone types a proposal for it, they're asked to look again before it's saved."
   - Seen: it's saved at the first press, as "200 years younger", which would undo Ann's revision. The form had the new figures, but no notice that they'd changed. The revision's screen also lacks its warning that the proposer was looking at another age.
2. **A line of three columns is saved if its first or second is empty.**
   - Input: in "Edit samples", paste `⇥60⇥61`, where ⇥ is a tab. That's a spreadsheet's row of label, top and bottom, with no label. Or paste `B⇥⇥70`.
   - Right: the list is refused at that line, as `A⇥5⇥6` is. NOTES.md: "A third column is refused", and a label has 1 to 40 characters.
   - Seen: Lake gets a sample called "60" at 61.0 cm, dated 2,020 BP, where the slice's middle is 2,010. B is saved at 70.0 cm.
3. **Names that differ only in Turkish case count as different.**
   - Input: Ann renames herself `Işık`, and Bo renames himself `IŞIK`. Or register the markers `İznik` and `iznik`, or add cores with either pair of names.
   - Right: the second is refused. NOTES.md says that case doesn't make a name different.
   - Seen: both are saved. So are the cores `KRA-24` and `KRA－24`, with a full-width hyphen, though the kind of hyphen isn't meant to count either.
4. **A label can have a line break, or nothing that shows.**
   - Input: a label with U+2028, U+0085 or a vertical tab between two letters, or one that's just U+0001.
   - Right: refused. NOTES.md says that a label has no line break, and that one of its characters has to show.
   - Seen: each is saved.

### For the owner to decide

I saw each of these. They're gaps that README.md or NOTES.md names, or choices that you may have wanted.

- **Should replaced samples be recoverable?** The history keeps only counts, as in "removed 4 samples", while old depths and years can be read back from it. A curator who disabled Ann and took Lake 14 days later could empty its samples for good, although a taken core can't be deleted.
- **Should a name that only looks like a colleague's be refused?** Bo can call himself U+202E followed by `nna`, and the list of cores then shows "ann" as the owner of his. `аnn` with a Cyrillic а is allowed too, and so is `KRA–24` with an en dash beside `KRA-24`.
- **Should a download keep a label exactly?** The labels `007`, `1.10` and `10-11` come out as `'007`, `'1.10` and `'10-11`. That keeps a spreadsheet from changing them, but a script that matches on labels will miss them, and nothing says so.
- **Should a core's history show that one of its markers was renamed?** After a curator swapped the names Middle and Lower, Pond's table had Lower at 40 cm, while its history still said "Middle at 40.0 cm". Only the markers' screens explain it.
- **Should "History of its age" go by when revisions were accepted?** It's ordered and dated by when they were proposed. Propose 9,100 and then 9,200, and accept them in the other order. The top entry is then "9,200, Accepted", while the age is 9,100.
- **Should a core have a year if it cites ash from that same year?** One cored in 2010, with that spring's ash at 0.5 cm, is refused its year. This is the open question in NOTES.md.
- **Should the overview's search mention a core that has no markers?** Typing such a core's exact name gives "No core matches".
- **Should withdrawn proposals keep their samples?** With 100,000 samples at the longest labels, a researcher proposed and withdrew 20 times in 2 s. The server went from 72 to 590 MB of memory, and its data from 52 to 686 MB. Disabling that researcher wouldn't remove those records.
- **Should a revision that's too large to accept still be possible to close?** With 400,000 such samples, declining and withdrawing are refused for memory too, so it stays in the waiting list.
