import ../share/traverse { walked }
import ./helpers/samples { decision, mended, slipped, today_at, version }

fn decided(take verdict: Verdict) -> Sheet {
  Sheet { versions: [version(slipped)], decisions: [decision(1, verdict)] }
}

test "a sheet is handed in, returned, handed in again and accepted" {
  var sheet = Sheet {}
  expect sheet.status() is :not_handed_in
  sheet.hand_in(version(slipped))
  expect sheet.status() is :waiting
  sheet.decide(decision(1, :returned([1])))
  expect sheet.status() is :returned
  sheet.hand_in(version(mended))
  expect sheet.status() is :waiting
  sheet.decide(decision(2, :accepted))
  expect sheet.status() is :accepted
  expect sheet.hand_in(version(slipped)) fails e and e.message.contains("has been accepted")
  expect sheet.versions == [version(slipped), version(mended)]
}

test "only returned legs can change, however many versions follow the return" {
  var sheet = decided(:returned([1]))
  if each(false, true) { sheet.hand_in(version(mended)) }
  traverse = each(
    walked("90/41 0/30 233.1/50"),
    walked("90/40 0/30 233/50"),
    walked("{mended} 0/1"),
    walked(mended, stride: 0.99),
  )
  expect sheet.hand_in(Version { ..version(mended), traverse }) fails e
    and e.message == "You can only change the legs that were returned."
}

test "returning every leg opens the whole sheet, even after a leg has been added" {
  var sheet = decided(:returned([0, 1, 2]))
  if each(false, true) { sheet.hand_in(version("{mended} 0/1")) }
  expect sheet.admits(walked("0/5 90/5 180/5 270/5", stride: 1.50))
}

test "a leg may be walked again with the same result, but a correction has to differ" {
  var sheet = decided(:returned([1]))
  sheet.hand_in(version(slipped))
  expect sheet.hand_in(version(slipped)) fails e and e.message.contains("That's the same")
}

test "corrections run out, but a return can always be answered" {
  var sheet = Sheet {}
  for paces in 1..=20 { sheet.hand_in(version("90/{paces} 0/30 233.1/50")) }
  expect sheet.hand_in(version(mended)) fails e and e.message.contains("more corrections")
  sheet.decide(decision(20, :returned([0])))
  sheet.hand_in(version(mended))
}

test "a return names legs that exist, once each and in order" {
  legs: List<Int> = each([], [3], [-1], [1, 1, 1], [2, 0])
  expect not decided(:accepted).fits(decision(1, :returned(legs)))
}

test "there's nothing to decide about a sheet with no version" {
  expect not Sheet {}.fits(decision(each(0, 1), :accepted))
}

test "the newest decision counts" {
  var sheet = decided(:accepted)
  sheet.decide(decision(1, :returned([0, 2])))
  expect sheet.status() is :returned and sheet.scope() == :legs([0, 2])
}

test "a first version is late only if it comes in a later minute than its due time" {
  (due, came, is_late) = each(
    ("09:05:00", "09:05:00", false),
    ("09:05:00", "09:05:59.999", false),
    ("09:05:00", "09:06:00", true),
    ("09:05:29.999", "09:05:30", false),
    ("09:05:59.999", "09:06:00", true),
  )
  var sheet = decided(:accepted)
  sheet.versions[0].handed_in = today_at(came)
  expect sheet.is_late(today_at(due)) == is_late
  expect not sheet.is_late(none) and not Sheet {}.is_late(today_at(due))
}
