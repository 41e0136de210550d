import test_tabs { css, open_tab }
import server/scenarios { anonymous, checkpoint, wait }
import ./helpers/accounts { invited, mailed_code, new_trainee, sign_in_by_form, signed_in }
import ./helpers/charted_nights { open_first_light }
import ./helpers/requests { saved_list }
import ./main { play }
import ./people
import ./reset

test "signing in takes the right password, which its owner can change" with scenarios, test_tabs {
  play(() => {
    (_, tab) = (new_trainee("ann"), open_tab("/"))
    sign_in_by_form(tab, "ann", "a-wrong-one")
    expect tab.is_visible("Those details don't match an account.")
    sign_in_by_form(tab, "ann", "a-password")
    tab.visit("/account")
    tab.type("Current password", "a-password")
    tab.type("New password", "another-password")
    tab.click("Change password")
    expect tab.is_visible("Your password has been changed.")
  })
}

test "a request to join is refused, sends no mail and adds nobody" with scenarios {
  play(() => {
    since = checkpoint()
    joining = Server.account.join("Di", "di@example.com", "a-password", each(none, some("123456")))
    expect anonymous().send(joining) fails e and e.message == "You need an invitation to join."
    anonymous().send(Server.reset.send_link("di@example.com"))
    wait(1m)
    expect since.outgoing_calls("MAIL").is_empty()
    expect signed_in("admin").send(Server.people.list()).size == 1
    expect anonymous().send(Server.account.sign_in("di@example.com", "a-password")) fails _
  })
}

test "a visitor is told to ask for an invitation, and with one can hand in a list"
    with scenarios, test_tabs {
  play(() => {
    (tab, (ines, _)) = (open_tab("/"), invited("ines", :instructor))
    expect tab.texts(css("button")) == ["Sign in"]
      and tab.texts(css("a")) == ["Forgot your password?"]
    expect tab.is_visible("If you have no account, ask an instructor for an invitation.")

    (id, since) = (open_first_light(ines), checkpoint())
    ines.send(Server.people.invite("Di", "di@example.com", :trainee))
    tab.visit("/reset#{mailed_code("di", since)}")
    tab.type("Password", "a-password")
    tab.click("Set password")
    tab.click("Sign in with it")
    sign_in_by_form(tab, "di", "a-password")
    tab.click("First light")
    tab.click("Hand in this list")
    expect saved_list(signed_in("di"), id) == "Comet Nova Quasar Pulsar Flats"
  })
}
