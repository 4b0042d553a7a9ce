// Scenes of a core's saved samples.
import test_tabs { BrowserTab, css }
import server/scenarios { becomes_true, kill, start, wait }
import ../share/dating { Dating }
import ./group {
  Group, accepting, add_core, at, downloaded, lake_lines, proposing, rows, samples_in, save_samples,
  set_depths,
}
import ./main { play }
import ./revisions { Suggestion }

with scenarios, test_tabs

test "after a restart, anyone sees a core's samples in order, and each one's age or why it has none" {
  play(() => {
    Group { bo, lake, .. } = Group.with_samples()
    kill()
    start([])
    tab = bo.open_tab("/cores/{lake}")
    expect rows(tab, "Saved samples") == [
      "A | 5.0 | No age | Above the top marker",
      "B | 10.02–10.03 | 1,001 | Top to Middle",
      "C | 20.25 | 1,205 | Top to Middle",
      "D | 60.0–61.0 | 2,010 | Top to Middle",
      "E | 210.0 | 6,000 | Middle to Base",
      "F | 309.5–310.5 | 9,000 | Base",
      "G | 310.01 | No age | Below the bottom marker",
    ]

    expect tab.texts(css(".history p"))[0] == "ann added 7 samples."
    expect not tab.is_visible("Edit samples")
  })
}

test "the download has the datings that each age rests on, as they now stand" {
  play(() => {
    Group { bo, cy, middle, lake, .. } = Group.with_samples()
    tighter = Suggestion { dating: Dating { age: 3_000, uncertainty: 2, source: "Ice, 2026" } }
    cy.send(accepting(cy, bo.send(proposing(bo, middle, tighter))))
    tab = bo.open_tab("/cores/{lake}")
    tab.click("Download samples")
    (top, mid) = ("Top | 1000 | 10 | A paper", "Middle | 3000 | 2 | Ice, 2026")
    (base, blank) = ("Base | 9000 | 10 | A paper", " |  |  | ")
    expect downloaded(tab)[0].starts_with("label | top_cm | bottom_cm | age_years_bp | basis")
    expect downloaded(tab)[1..] == [
      "A | 5.0 | 5.0 |  | Above the top marker | {blank} | {blank}",
      "B | 10.02 | 10.03 | 1001 | Top to Middle | {top} | {mid}",
      "C | 20.25 | 20.25 | 1205 | Top to Middle | {top} | {mid}",
      "D | 60.0 | 61.0 | 2010 | Top to Middle | {top} | {mid}",
      "E | 210.0 | 210.0 | 6000 | Middle to Base | {mid} | {base}",
      "F | 309.5 | 310.5 | 9000 | Base | {base} | {blank}",
      "G | 310.01 | 310.01 |  | Below the bottom marker | {blank} | {blank}",
    ]
  })
}

test "depths that are only dated aren't saved" {
  play(() => {
    Group { ann, lake, .. } = Group.with_samples()
    saved = samples_in(ann, lake)
    tab = ann.open_tab("/cores/{lake}")
    tab.type("Depths in cm, one to a line", "20.25\n60-61")
    expect rows(tab, "Sample ages")
      == ["20.25 | 1,205 | Top to Middle", "60.0–61.0 | 2,010 | Top to Middle"]
    expect samples_in(ann, lake) == saved and tab.count(css(".history li")) == 3
  })
}

fn saved_ages(tab: BrowserTab) -> Text {
  tab.texts(css("table[aria-label='Saved samples'] td:nth-child(3)")).join(" ")
}

test "samples stay when the markers change, and their ages follow" {
  play(() => {
    Group { ann, top, middle, base, lake, .. } = Group.with_samples()
    tab = ann.open_tab("/cores/{lake}")
    set_depths(ann, lake, [at(top, 10), at(middle, 110)])
    expect becomes_true(
      15s,
      () => saved_ages(tab) == "No age 1,001 1,205 2,010 No age No age No age",
    )
    set_depths(ann, lake, [at(top, 10), at(middle, 110), at(base, 410)])
    expect becomes_true(15s, () => saved_ages(tab) == "No age 1,001 1,205 2,010 5,000 7,000 7,000")
  })
}

test "a core with no markers keeps its samples, and a label is never run as a formula" {
  play(() => {
    ann = Group().ann
    bog = add_core(ann, "Bog", [])
    tab = ann.open_tab("/cores/{bog}")
    expect tab.is_visible("No samples are saved in this core.")
    expect not tab.is_visible("Download samples")
    save_samples(ann, bog, "=1+1; 3")
    tab.reload()
    expect rows(tab, "Saved samples") == ["=1+1 | 3.0 | No age | This core has no markers"]
    tab.click("Download samples")
    expect downloaded(tab)[1].starts_with("'=1+1 | 3.0 | 3.0 |  | This core has no markers")
  })
}

// ## Editing

const field = "Samples, one to a line"

test "an owner edits the saved list, and one entry counts what changed" {
  play(() => {
    Group { ann, lake, .. } = Group.with_samples()
    tab = ann.open_tab("/cores/{lake}")
    tab.click("Edit samples")
    expect tab.value(field)
      == "A; 5.0\nB; 10.02–10.03\nC; 20.25\nD; 60.0–61.0\nE; 210.0\nF; 309.5–310.5\nG; 310.01"
    tab.type(field, lake_lines.replace("; ", "\t").lines().reversed().join("\n"))
    tab.click("Save samples")
    expect tab.address() == "/cores/{lake}" and tab.count(css(".history li")) == 3

    tab.click("Edit samples")
    edited = lake_lines.replace("A; 5\n", "").replace("60 – 61", "60.5")
    tab.type(field, "{edited}\nS10; 30\nS2; 30")
    tab.click("Save samples")
    expect tab.texts(css(".history p"))[..2]
      == ["ann changed its samples: 2 added, 1 removed, 1 moved.", "ann added 7 samples."]
    expect tab.texts(css("table[aria-label='Saved samples'] td:first-child"))
      == ["B", "C", "S2", "S10", "D", "E", "F", "G"]

    tab.click("Edit samples")
    tab.type(field, "")
    tab.click("Save samples")
    expect tab.texts(css(".history p"))[0] == "ann removed 8 samples."
    expect tab.is_visible("Add samples")
  })
}

test "a bad line is named, and the typing stays until it's canceled" {
  play(() => {
    Group { ann, lake, .. } = Group.with_samples()
    (saved, typed) = (samples_in(ann, lake), "{lake_lines}\nH; 61-60")
    tab = ann.open_tab("/cores/{lake}/samples")
    tab.type(field, typed)
    tab.click("Save samples")
    expect tab.texts(css(".field-error"))
      == ["Line 8: A slice's top comes first, and has to be above its bottom."]
    expect tab.value(field) == typed and samples_in(ann, lake) == saved

    tab.reload()
    expect tab.value(field) == typed
    tab.click("Cancel")
    tab.click("Edit samples")
    expect tab.value(field) == saved
  })
}

test "a row with an empty column is refused, and tabs at a line's end are ignored" {
  play(() => {
    Group { ann, lake, .. } = Group()
    tab = ann.open_tab("/cores/{lake}/samples")
    refused: List<(Text, Int)> = [
      ("\t60\t61", 1),
      ("B\t\t70", 1),
      ("\tA\t5", 1),
      ("A;\t5", 1),
      ("A\t20\n\t60\t61", 2),
    ]

    for (pasted, line) in refused {
      tab.type("Samples, one to a line", pasted)
      tab.click("Save samples")
      expect samples_in(ann, lake) == ""
      expect tab.texts(css(".field-error"))
        == ["Line {line}: Give a label, then one tab or semicolon, and then a depth."]
    }

    tab.type("Samples, one to a line", "A\t20\t\n\t\t\n60\t61")
    tab.click("Save samples")
    expect rows(tab, "Saved samples")
      == ["A | 20.0 | 1,200 | Top to Middle", "60 | 61.0 | 2,020 | Top to Middle"]
  })
}

test "a second window, where editing began before a save, is refused and keeps its typing" {
  play(() => {
    Group { ann, lake, .. } = Group.with_samples()
    (tab, typed) = (ann.open_tab("/cores/{lake}/samples"), "{lake_lines}\nH; 160")
    tab.type(field, typed)
    save_samples(ann, lake, "{lake_lines}\nS2; 30")
    saved = samples_in(ann, lake)

    // The window may or may not have heard of that save.
    wait(each(0s, 15s))
    tab.click("Save samples")
    expect tab.address() == "/cores/{lake}/samples" and tab.is_visible("Keep mine")
    expect tab.value(field) == typed and samples_in(ann, lake) == saved
  })
}

test "someone else who opens the form for samples is told why they can't use it" {
  play(() => {
    Group { cy, lake, .. } = Group()
    expect cy.open_tab("/cores/{lake}/samples").texts(css("h1"))
      == ["Only a core's owner can change it."]
  })
}
