// A name that's taken is refused, however someone comes by an account.
import tasks
import test_tabs { BrowserTab, css, open_tab }
import server/scenarios { TestClient, anonymous, checkpoint, start, wait }
import ./account { UserName, joined, mailed_code, signed_in }
import ./main { play }
import ./people { invited }
import ./reset

with scenarios

const name_is_taken = "Someone here already has that name. Add an initial or a town."

// Someone who has been mailed a code to join, at `mailbox`@example.com.
type Newcomer { mailbox: Text, code: Text }

fn Newcomer.new(mailbox: Str) -> Newcomer {
  since = checkpoint()
  anonymous().send(Server.account.join("Anyone", "{mailbox}@example.com", "a-password", none))
  Newcomer { mailbox, code: mailed_code(mailbox, since) }
}

// Returns false if the name is refused, and fails the test on any other refusal.
fn Newcomer.joins_as(self, name: UserName) -> Bool {
  joining = Server.account.join(name, "{@mailbox}@example.com", "a-password", @code)
  anonymous().send(joining) catch refusal {
    expect refusal.message == name_is_taken
    return false
  }

  true
}

fn names_in(staff: TestClient) -> List<Text> { staff.send(Server.people.list()).map(it => it.name) }

fn is_refused_at(tab: BrowserTab, field: Str) -> Bool {
  tab.texts(css(".field-error")) == [name_is_taken]
    and tab.attribute(field, "aria-invalid") == "true"
}

test "a newcomer is refused a taken name once their code is right, and then joins by another"
    with test_tabs {
  play(() => {
    (admin, tab, since) = (signed_in("admin"), open_tab("/"), checkpoint())
    tab.click("Create an account")
    tab.type("Email", "new@example.com")
    tab.type("Name", " aDMIN ")
    tab.type("Password", "a-password")
    tab.click("Join")
    expect tab.is_visible("We've emailed you a code.") and not tab.is_visible(name_is_taken)
    tab.type("Code", "wrong")
    tab.click("Join")
    expect tab.screen().contains("That code is wrong") and not tab.is_visible(name_is_taken)

    tab.type("Code", mailed_code("new", since))
    tab.click("Join")
    expect is_refused_at(tab, "Name") and names_in(admin) == ["Admin"]

    tab.type("Name", "Maya K")
    tab.click("Join")
    expect tab.is_visible("My bench") and names_in(admin) == ["Admin", "Maya K"]

    another = Newcomer("another")
    expect not another.joins_as("maya  k") and another.joins_as("Máya")
  })
}

test "capitals, white space and how an accent was typed don't make a name new, but its look may" {
  play(() => {
    expect Newcomer("first").joins_as("Máya K")
    same: List<UserName> = [
      "Máya K", "MÁYA k", "Ma\u{301}ya K", "MA\u{301}YA K", " Máya K\n", "\u{3000}Máya K\u{a0}",
      "Máya   K", "Máya\tK", "Máya\u{a0}K", "Máya \u{2003}\u{2028}K", "Máya\u{85}K",
    ]

    second = Newcomer("second")
    for name in same { expect not second.joins_as(name) }
    expect second.joins_as("Maya K")

    // The last begins with a Cyrillic letter.
    alike: List<UserName> = ["MáyaK", "Màya K", "Máya K.", "\u{41c}áya K"]
    for i, name in alike { expect Newcomer("alike{i}").joins_as(name) }
  })
}

test "a name of the greatest length is taken too" {
  play(() => {
    name = UserName.of(each("\u{390}", "\u{1d160}", "\u{fb03}").repeat(100)) else never
    expect Newcomer("first").joins_as(name) and not Newcomer("second").joins_as(name)
  })
}

test "of two who send their codes at once under one name, just one joins" {
  play(() => {
    (admin, both) = (signed_in("admin"), [Newcomer("one"), Newcomer("two")])
    simulate(only: [], () => {
      expect tasks.map_index(2, i => both[i].joins_as("Lee")).sorted() == [false, true]
      expect names_in(admin) == ["Admin", "Lee"]
    })
  })
}

test "when one joins just as another is invited under that name, just one gets it" {
  play(() => {
    (admin, newcomer) = (signed_in("admin"), Newcomer("one"))
    simulate(only: [], () => {
      got_it = tasks.map_index(2, i => match i {
        0 => newcomer.joins_as("Lee")
        else =>
          admin.post_call(Server.people.invite("Lee", "two@example.com", :member)).status() < 300
      })

      expect got_it.sorted() == [false, true] and names_in(admin) == ["Admin", "Lee"]
    })
  })
}

test "disabled and invited people keep their names, until an invitation is deleted" with test_tabs {
  play(() => {
    ((ed, _), _, newcomer) = (invited("ed", :editor), joined("sam"), Newcomer("new"))
    tab = ed.open_tab("/people")
    invite_by_form(tab, "Sam", "pat")
    expect is_refused_at(tab, "Their name")
    tab.click("Disable sam@example.com")
    invite_by_form(tab, "Sam", "pat")
    expect is_refused_at(tab, "Their name") and not newcomer.joins_as("Sam")

    for _ in 0..2 {
      invite_by_form(tab, "Pat", "pat")
      expect tab.value("Their name") == "" and names_in(ed) == ["Admin", "ed", "sam", "Pat"]
    }

    invite_by_form(tab, "pat", "other")
    expect is_refused_at(tab, "Their name") and not newcomer.joins_as("pat")

    tab.click("Delete pat@example.com")
    if each(true, false) { expect newcomer.joins_as("pat") } else { tab.click("Invite") }
    expect names_in(ed) == ["Admin", "ed", "sam", "pat"]
  })
}

fn invite_by_form(tab: BrowserTab, name: Str, mailbox: Str) {
  tab.type("Their name", name)
  tab.type("Their email", "{mailbox}@example.com")
  tab.click("Invite")
}

test "an invitation that's refused sends no mail, and leaves the earlier one working" {
  play(() => {
    (admin, since) = (signed_in("admin"), checkpoint())
    admin.send(Server.people.invite("Pat", "pat@example.com", :member))
    code = mailed_code("pat", since)
    for mailbox in ["pat", "other"] {
      expect admin.send(Server.people.invite("Admin", "{mailbox}@example.com", :member)) fails e
        and e.message == name_is_taken
    }

    wait(1m)
    expect since.outgoing_calls("MAIL").size == 1 and names_in(admin) == ["Admin", "Pat"]
    anonymous().send(Server.reset.set_password(code, "a-password"))
  })
}

test "inviting an address again under another name frees the first" {
  play(() => {
    admin = signed_in("admin")
    admin.send(Server.people.invite("Pat", "pat@example.com", :member))
    admin.send(Server.people.invite("Pat R", "pat@example.com", :member))
    expect Newcomer("new").joins_as("Pat") and names_in(admin) == ["Admin", "Pat R", "Pat"]
  })
}

test "an admin from the server's settings gets the first number that's free" {
  play(() => {
    expect Newcomer("new").joins_as("admin  3")
    for (mailbox, name) in [("second", "Admin 2"), ("third", "Admin 4"), ("second", "Admin 2")] {
      start(["ADMIN_EMAIL={mailbox}@example.com"])
      expect signed_in(mailbox).send(Server.account.my_name()) == name
    }
  })
}
