// A student enters a loop through the page.
import test_tabs { BrowserTab, css }
import server/scenarios { becomes_true, wait }
import ../share/traverse { Leg, leg, walked }
import ./helpers/accounts { joined, signed_in }
import ./helpers/actions { hand_in_as, history_of, set_meadow }
import ./helpers/camps { Camp, open_sheet }
import ./helpers/samples { mended }
import ./helpers/screens { figures, type_leg }
import ./main { play }

with scenarios, test_tabs

// The legs that the form holds.
fn legs_in(tab: BrowserTab) -> List<Leg> {
  List.filled_by(tab.count(css(".leg-fields")), at => {
    leg("{tab.value("Bearing of leg {at + 1}")}/{tab.value("Paces of leg {at + 1}")}")
  })
}

test "a loop is drawn as it's typed, lasts through a reload, and is handed in" {
  play(() => {
    (id, ann) = (set_meadow(signed_in("admin")), joined("ann"))
    tab = ann.open_tab("/sheets/{id}")
    tab.click("Enter your loop")
    tab.type("Stride in meters", "0.75")
    type_leg(tab, 1, "0", "54")
    type_leg(tab, 3, "180", "50")
    expect tab.texts(css(".plot .leg")) == ["1"] and figures(tab).is_empty()
    type_leg(tab, 2, "n90e", "40")
    tab.click("Add a leg")
    type_leg(tab, 4, "270", "43")

    tab.reload()
    expect figures(tab) == ["3.75 m toward 143°", "140.25 m", "2.7%"]
    tab.click("Hand in")
    expect tab.address() == "/sheets/{id}" and tab.is_visible("Awaiting review")
    expect history_of(ann, id).versions.map(version => version.traverse)
      == [walked("0/54 N90E/40 180/50 270/43", stride: 0.75)]
  })
}

test "the columns are headed, whether or not legs have been returned" {
  play(() => {
    camp = Camp()
    if each(false, true) { camp.ida.send(camp.deciding(:returned([1]))) }
    tab = camp.ann.open_tab("/sheets/{camp.meadow}/hand-in")
    expect tab.texts(css(".leg-headings > *")) == ["Bearing", "Paces"]
  })
}

test "each mistake is explained, and nothing is handed in" {
  play(() => {
    camp = Camp()
    tab = camp.ann.open_tab("/sheets/{camp.meadow}/hand-in")
    tab.click("Hand in")
    expect tab.is_visible("That's the same as the version that you've already handed in.")
    tab.type("Stride in meters", "75")
    type_leg(tab, 1, "400", "0")
    tab.click("Hand in")
    expect tab.texts(css(".field-error")) == [
      "Enter a stride from 0.30 to 3.00 meters.",
      "This must be from 0 to 360, or like N45E.",
      "Enter from 1 to 9,999 paces.",
    ]
    expect history_of(camp.ann, camp.meadow).versions.size == 1
  })
}

test "Enter moves to the next figure, and doesn't hand the sheet in" {
  play(() => {
    camp = Camp()
    tab = camp.ann.open_tab("/sheets/{camp.meadow}/hand-in")
    type_leg(tab, 2, "0", "30")
    tab.press_in("Bearing of leg 2", "enter")
    for next in ["Paces of leg 2", "Bearing of leg 3", "Paces of leg 3", "Add a leg"] {
      expect tab.is_focused(next)
      tab.press("enter")
    }

    expect tab.is_focused("Bearing of leg 4")
    expect history_of(camp.ann, camp.meadow).versions.size == 1
  })
}

test "legs can be removed and put in another order" {
  play(() => {
    camp = Camp("10/1 20/2 30/3 40/4")
    tab = camp.ann.open_tab("/sheets/{camp.meadow}/hand-in")
    tab.click("Remove leg 2")
    expect tab.is_disabled("Remove leg 1")
    tab.press_in("Move leg 3", "space")
    tab.press("up")
    tab.press("space")
    tab.click("Hand in")
    expect history_of(camp.ann, camp.meadow).versions[1].traverse == walked("10/1 40/4 30/3")
  })
}

test "after a return, only the returned legs can be typed in" {
  play(() => {
    camp = Camp()
    camp.ida.send(camp.deciding(:returned([1]), "Take a back bearing too."))
    tab = open_sheet(camp)
    expect tab.is_visible("ida asks you to walk leg 2 again.")
    expect tab.texts(css(".plot .marked")) == ["2"]
    tab.click("Enter the new figures")
    for locked in ["Stride in meters", "Bearing of leg 1", "Paces of leg 3"] {
      expect tab.is_disabled(locked)
    }

    tab.type("Bearing of leg 2", "360")
    tab.click("Hand in")
    expect history_of(camp.ann, camp.meadow).versions[1].traverse == walked(mended)
  })
}

test "a return that comes during a correction doesn't leave a changed leg locked in the form" {
  play(() => {
    camp = Camp()
    tab = camp.ann.open_tab("/sheets/{camp.meadow}/hand-in")
    tab.type("Paces of leg 1", "44")
    tab.click("Add a leg")
    type_leg(tab, 4, "5", "5")
    camp.ida.send(camp.deciding(:returned([1])))
    expect becomes_true(15s, () => tab.is_disabled("Paces of leg 1"))
    if each(false, true) { tab.reload() }
    expect tab.value("Paces of leg 1") == "40" and not tab.is_visible("Leg 4")

    // Stet drops keys that were meant for a field that has gone, so they have to choose another.
    tab.click("Bearing of leg 2")
    tab.type("Bearing of leg 2", "0")
    tab.click("Hand in")
    expect history_of(camp.ann, camp.meadow).versions[1].traverse == walked(mended)
  })
}

test "a version is handed in once, whatever the network does" {
  play(() => {
    camp = Camp()
    tab = camp.ann.open_tab("/sheets/{camp.meadow}/hand-in")
    tab.type("Bearing of leg 2", "0")
    tab.set_network(each(:lost_request(1), :lost_reply(1), :repeat(5s)))
    tab.click("Hand in")
    wait(45s)
    expect history_of(camp.ann, camp.meadow).versions.size == 2
    expect tab.address() == "/sheets/{camp.meadow}"

    // No draft of it is left over.
    tab.click("Correct it")
    expect not tab.screen().contains("been saved")
  })
}

test "a version from another device comes into the form, and what was typed is listed to copy" {
  play(() => {
    camp = Camp()
    if each(false, true) { camp.ida.send(camp.deciding(:returned([0, 1]))) }
    tab = camp.ann.open_tab("/sheets/{camp.meadow}/hand-in")
    tab.type("Bearing of leg 2", "0")
    hand_in_as(camp.ann, camp.meadow, "90/41 180/30 233.1/50")
    expect becomes_true(15s, () => tab.value("Paces of leg 1") == "41")
    expect tab.value("Bearing of leg 2") == "180°"
    expect tab.screen().contains("hasn't been saved.\nBearing of leg 2\n0\n")
    tab.click("Bearing of leg 2")
    type_leg(tab, 2, "0", "31")
    tab.click("Hand in")
    expect tab.has_text(css("form"), "has changed since")
    tab.click("Hand in")
    expect history_of(camp.ann, camp.meadow).versions[2].traverse == walked("90/41 0/31 233.1/50")
  })
}

test "a leg that was added isn't doubled when the reply to handing it in is lost" {
  play(() => {
    camp = Camp("10/1 20/2 30/3")
    tab = camp.ann.open_tab("/sheets/{camp.meadow}/hand-in")
    tab.click("Add a leg")
    type_leg(tab, 4, "40", "4")
    tab.set_network(:lost_reply(100))
    tab.click("Hand in")
    wait(1m)
    expect legs_in(tab) == walked("10/1 20/2 30/3 40/4").legs
  })
}

test "a figure that was typed doesn't land on another leg when a version moves the legs" {
  play(() => {
    camp = Camp("10/1 20/2 30/3 40/4")
    tab = camp.ann.open_tab("/sheets/{camp.meadow}/hand-in")
    tab.type("Bearing of leg 3", "210")
    hand_in_as(camp.ann, camp.meadow, "20/2 30/3 40/4")
    wait(15s)
    expect legs_in(tab).has(leg("40/4"))
  })
}

type Position = Int where 0 <= it < 4
type Change = retype(Position) | remove(Position) | add

const square = "10/1 20/2 30/3 40/4"

// The square with one change. Any new leg is 123°, with these paces.
fn Change.made(self, paces: Int) -> Text {
  var legs = square.words().list().map(it => Text(it))
  match self {
    :retype(at) => legs[at] = "123/{paces}"
    :remove(at) => _ = legs.remove(at)
    :add => legs.push("123/{paces}")
  }

  legs.join(" ")
}

fn Change.enter(self, tab: BrowserTab, paces: Int) {
  match self {
    :retype(at) => type_leg(tab, at + 1, "123", "{paces}")
    :remove(at) => tab.click("Remove leg {at + 1}")
    :add => {
      tab.click("Add a leg")
      type_leg(tab, 5, "123", "{paces}")
    }
  }
}

type Arrival = own_reply_lost | from_other_device(Change)

test "however a newer version comes, the form holds a loop that its student wrote" (
  typed: Change,
  arrival: Arrival,
  is_reloaded: Bool,
) {
  set_time_limit(2m)
  play(() => {
    camp = Camp(square)
    tab = camp.ann.open_tab("/sheets/{camp.meadow}/hand-in")
    typed.enter(tab, 777)
    match arrival {
      :from_other_device(other) => hand_in_as(camp.ann, camp.meadow, other.made(888))
      :own_reply_lost => {
        tab.set_network(:lost_reply(100))
        tab.click("Hand in")
      }
    }

    wait(1m)
    tab.set_network(:ok)
    if is_reloaded { tab.reload() }
    newest = copy history_of(camp.ann, camp.meadow).versions[1].traverse
    expect [newest.legs, walked(typed.made(777)).legs].has(legs_in(tab))

    // A figure that they typed is never lost.
    expect typed is :remove(_) or tab.screen().contains("777")
  })
}
