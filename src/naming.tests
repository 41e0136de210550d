// The standings show only names, so each has to be one person's.
import server/scenarios { TestClient, checkpoint, start, wait }
import ./account { mailed_code, signed_in }
import ./main { play }
import ./people { id_of, invited }

with scenarios

fn names(staff: TestClient) -> List<Text> {
  staff.send(Server.people.list()).map(person => person.name)
}

test "nobody is invited under the name of someone else, even one who is disabled or invited" {
  play(() => {
    ines = invited("ines", :instructor).0
    ines.send(Server.people.set_disabled(invited("Ann").1, true))
    ines.send(Server.people.invite("Fay", "fay@example.com", :trainee))
    wait(1m)

    since = checkpoint()
    inviting = Server.people.invite(each(" ann ", "FAY", "admin"), "new@example.com", :trainee)
    expect ines.send(inviting) fails e and e.message == "Someone else has that name."
    wait(1m)
    expect since.outgoing_calls("MAIL").is_empty()
      and names(ines) == ["Admin", "ines", "Ann", "Fay"]
  })
}

test "an invitee can be invited again by their own name, and deleting them frees it" {
  play(() => {
    ines = invited("ines", :instructor).0
    for _ in 0..2 {
      since = checkpoint()
      ines.send(Server.people.invite("Fay", "fay@example.com", :trainee))
      _ = mailed_code("fay", since)
    }

    ines.send(Server.people.withdraw(id_of(ines, "fay")))
    ines.send(Server.people.invite("Fay", "new@example.com", :trainee))
    expect names(ines) == ["Admin", "ines", "Fay"]
  })
}

test "an admin who is added at start-up gets a name that nobody has" {
  play(() => {
    signed_in("admin").send(Server.people.invite(" ADMIN 2", "other@example.com", :trainee))
    start(["ADMIN_EMAIL=second@example.com"])
    expect names(signed_in("second")) == ["Admin", " ADMIN 2", "Admin 3"]
  })
}
