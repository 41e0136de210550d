// The steps under "Play a first night" in README.md, so change the two together.
import test_tabs { css, open_tab }
import server/scenarios { checkpoint, wait }
import ./helpers/accounts { mailed_code, sign_in_by_form }
import ./helpers/screens { move_to_top, points_shown, standings }
import ./main { play }

test "a newcomer goes from an empty server to a revealed night" with scenarios, test_tabs {
  play(() => {
    (ines, since) = (open_tab("/"), checkpoint())
    sign_in_by_form(ines, "admin", "a-password")
    ines.click("Load a sample night")
    ines.click("People")
    ines.type("Their name", "Ann")
    ines.type("Their email", "ann@example.com")
    for target in ["Invite", "Nights", "A front from the west", "Open to trainees"] {
      ines.click(target)
    }

    ann = open_tab("/reset#{mailed_code("ann", since)}", browser: "private")
    ann.type("Password", "another-password")
    ann.click("Set password")
    ann.click("Sign in with it")
    sign_in_by_form(ann, "ann", "another-password")
    ann.click("A front from the west")
    expect ann.texts(css(".expected dd")) == ["388.25"]
    move_to_top(ann, "Supernova spectrum")
    expect ann.texts(css(".expected dd")) == ["409.50"]
    ann.click("Hand in this list")

    ines.click("Reveal the night")
    ines.click("Reveal it")
    wait(14s)
    expect points_shown(ann) == "385"
    expect standings(ines) == ["Ann | 1 | 385 | 409.50 | 1 | −24.50"]
  })
}
