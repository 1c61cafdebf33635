// The example in README.md, step by step. It starts with nobody, so it doesn't use the cast.
import test_tabs { css, open_tab }
import server/scenarios
import ../account { join_by_form, signed_in }
import ../main { play }
import ./screens { fill_in_weights, pick, table_rows }

with scenarios, test_tabs

test "a student and the technician take one melt to a settled score" {
  play(() => {
    ann = open_tab("/", browser: "private")
    join_by_form(ann, "ann")

    tess = signed_in("admin").open_tab("/")
    tess.click("Crews")
    tess.click("New crew")
    tess.type("Crew name", "Ash")
    pick(tess, "Members", "ann (ann@example.com)")
    tess.click("Save")

    tess.click("Melts")
    tess.click("Record a melt")
    pick(tess, "Poured by", "Ash")
    tess.type("Bronze melted (kg)", "30")
    tess.type("Leftover ingots (kg)", "4")
    tess.click("Save")

    ann.click("Melts")
    ann.click("Melt 1")
    ann.click("Weigh a casting")
    fill_in_weights(ann, "Mask", "12", "3")
    ann.click("Save")
    expect ann.texts(css(".key .name"))[1] == "Loss"
      and ann.texts(css(".key strong"))[1] == "11.00 kg"
    expect ann.texts(css(".points")) == ["46.2"] and ann.is_visible("Provisional")

    tess.click("Standings")
    tess.click("Inspect melt 1 (Ash)")
    tess.click("Inspect Mask")
    tess.click("Shrinkage")
    tess.type("Minutes of repair", "60")
    tess.click("Save")
    expect tess.texts(css(".points")) == ["43.8"]

    tess.click("Sign off")
    tess.click("Settle it")
    tess.click("Standings")
    expect table_rows(tess, 7) == ["1 | Ash 26.00 kg in 1 melt |  | 46.2% | 1 h | 43.8 | Settled"]
  })
}
