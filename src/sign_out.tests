// "Sign out" warns of a loop or a course that it would erase. test/shared_browser.mjs checks that
// nothing is then left in the browser.
import test_tabs { BrowserTab }
import server/scenarios { TestClient, becomes_true, checkpoint, kill, start, wait }
import ../share/traverse { walked }
import ./helpers/accounts { joined, mailed_code, sign_in_by_form, signed_in }
import ./helpers/actions { hand_in_as, history_of, set_meadow }
import ./helpers/camps { Camp }
import ./helpers/samples { mended, slipped }
import ./main { play }
import ./people

with scenarios, test_tabs

const warning = "Your unsaved typing will be lost"
const welcome = "Welcome to field camp"

fn fill_in(tab: BrowserTab, fields: [(Str, Str)]) {
  for (label, text) in fields { tab.type(label, text) }
}

fn holds(tab: BrowserTab, fields: [(Str, Str)]) -> Bool {
  fields.all(((label, text)) => tab.value(label) == text)
}

test "a course lasts through a reload, and is gone once its instructor has signed out" {
  play(() => {
    camp = Camp()
    tab = camp.ida.open_tab("/exercises/{camp.meadow}/course")
    leg: [(Str, Str)] = [("Bearing of leg 1", "143.1"), ("Distance of leg 1", "87.65")]
    fill_in(tab, leg)
    tab.reload()
    expect holds(tab, leg)
    tab.click("Sign out")
    expect tab.is_visible(warning)
    tab.click("Sign out anyway")

    sign_in_by_form(tab, "ida", "a-password")
    tab.visit("/exercises/{camp.meadow}/course")
    expect holds(tab, [("Bearing of leg 1", ""), ("Distance of leg 1", "")])
    expect not tab.screen().contains("87.65")
  })
}

test "a student who cancels keeps their loop, and isn't asked once it's handed in" {
  play(() => {
    (id, ann) = (set_meadow(signed_in("admin")), joined("ann"))
    tab = ann.open_tab("/sheets/{id}/hand-in")
    begun: [(Str, Str)] = [
      ("Stride in meters", "0.75"), ("Bearing of leg 1", "047"), ("Paces of leg 1", "52"),
    ]
    fill_in(tab, begun)
    for step in ["Exercises", "Sign out"] { tab.click(step) }
    expect tab.is_visible(warning)
    for step in ["Cancel", "Meadow loop", "Enter your loop"] { tab.click(step) }
    expect holds(tab, begun)

    fill_in(tab, [("Bearing of leg 2", "167"), ("Paces of leg 2", "50")])
    fill_in(tab, [("Bearing of leg 3", "287"), ("Paces of leg 3", "51")])
    for step in ["Hand in", "Sign out"] { tab.click(step) }
    sign_in_by_form(tab, "ann", "a-password")
    tab.click("Meadow loop")
    expect tab.is_visible("Version 1")
    expect history_of(signed_in("ann"), id).versions.map(version => version.traverse)
      == [walked("47/52 167/50 287/51", stride: 0.75)]
  })
}

// Someone at a form whose figures have been saved before.
type Typist { client: TestClient, tab: BrowserTab, field: Text, save_button: Text }

fn at_course(camp: Camp) -> Typist {
  tab = camp.ida.open_tab("/exercises/{camp.meadow}/course")
  Typist { client: camp.ida, tab, field: "Distance of leg 1", save_button: "Save course" }
}

fn at_loop(camp: Camp) -> Typist {
  tab = camp.ann.open_tab("/sheets/{camp.meadow}/hand-in")
  Typist { client: camp.ann, tab, field: "Paces of leg 1", save_button: "Hand in" }
}

type Mishap = lost_connection | server_down | session_ended

test "typing lasts through a mishap for as long as nobody signs out" {
  play(() => {
    camp = Camp.with_course(slipped)
    Typist { tab, field, .. } = at_loop(camp)
    tab.type(field, "777")
    match Mishap.all[each(0..Mishap.all.size)] {
      :lost_connection => {
        tab.set_network(:offline)
        tab.reload()
        tab.set_network(:ok)
      }
      :server_down => {
        kill()
        wait(1m)
        start([])
      }
      :session_ended => {
        for is_off in [true, false] {
          camp.ida.send(Server.people.set_disabled(camp.ann_id, is_off))
        }

        expect becomes_true(1m, () => tab.is_visible("Your session has ended."))
        sign_in_by_form(tab, "ann", "a-password")
      }
    }

    tab.reload()
    expect tab.value(field) == "777"
  })
}

type Unsaved =
  | on_show
  | offline
  | left
  | reloaded
  | in_other_tab
  | in_closed_tab
  | not_stored
  | listed_to_copy
  | unconfirmed

test "there's a warning wherever the unsaved typing is" {
  set_time_limit(2m)
  play(() => {
    (camp, is_course) = (Camp.with_course(slipped), each(false, true))
    unsaved = Unsaved.all[each(0..Unsaved.all.size)]
    Typist { client, tab, field, save_button } = if is_course {
      at_course(camp)
    } else {
      at_loop(camp)
    }

    leaving = if unsaved is :in_other_tab | :in_closed_tab { client.open_tab("/") } else { tab }
    tab.set_storage_full(unsaved is :not_stored)
    tab.type(field, "777")
    match unsaved {
      :on_show | :in_other_tab | :not_stored => {}
      :offline => tab.set_network(:offline, optional: true)
      :left => tab.click("Exercises")
      :reloaded => tab.visit("/account")
      :in_closed_tab => tab.close()
      :listed_to_copy => {
        if is_course { camp.set_course(none) } else { hand_in_as(client, camp.meadow, mended) }
        wait(15s)
      }
      :unconfirmed => {
        tab.set_network(:lost_request(100))
        tab.click(save_button)
        wait(1m)
      }
    }

    leaving.click("Sign out")
    expect leaving.is_visible(warning)
  })
}

type Settled = untouched | undone | saved | saved_at_second_try | saved_in_other_tab

test "there's no warning if no loop or course would be lost" {
  set_time_limit(2m)
  play(() => {
    (camp, is_course) = (Camp.with_course(slipped), each(false, true))
    settled = Settled.all[each(0..Settled.all.size)]
    Typist { client, tab, field, save_button } = if is_course {
      at_course(camp)
    } else {
      at_loop(camp)
    }

    leaving = if settled is :saved_in_other_tab { client.open_tab("/") } else { tab }
    was = tab.value(field)
    if settled is not :untouched { tab.type(field, "777") }
    match settled {
      :untouched => {}
      :undone => tab.type(field, was)
      :saved | :saved_in_other_tab => tab.click(save_button)
      :saved_at_second_try => {
        tab.set_network(:lost_reply(1))
        tab.click(save_button)
        wait(15s)
      }
    }

    leaving.click("Sign out")
    expect leaving.is_visible(welcome)
  })
}

test "there's no warning about an exercise's terms, which are erased too" {
  play(() => {
    tab = signed_in("admin").open_tab("/new-exercise")
    tab.type("Title", "Ridge loop")
    tab.click("Sign out")
    sign_in_by_form(tab, "admin", "a-password")
    tab.click("Set an exercise")
    expect not tab.screen().contains("Ridge loop")
  })
}

test "someone who sets their password at another's browser is warned of that person's loop" {
  play(() => {
    (camp, since) = (Camp(), checkpoint())
    camp.ida.send(Server.people.invite("bo", "bo@example.com", :student))
    Typist { tab, field, .. } = at_loop(camp)
    tab.type(field, "777")
    tab.visit("/reset#{mailed_code("bo", since)}")
    tab.type("Password", "a-password")
    for step in ["Set password", "Sign in with it"] { tab.click(step) }
    expect tab.is_visible(warning)
    tab.click("Sign out anyway")
    expect tab.is_visible(welcome)
  })
}
