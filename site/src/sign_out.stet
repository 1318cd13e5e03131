// Signing out, which warns first of any typing that it would erase.
import drafts
import widgets/dialog

// Signing out erases every draft in this browser. Only a loop's form and a course's keep one.
pub fn sign_out() {
  if not drafts.all.is_empty() {
    is_sure = await dialog.confirm(
      "Your unsaved typing will be lost",
      detail: "Signing out erases any loop or course that's been typed in this browser and not saved.",
      accept: "Sign out anyway",
      is_destructive: true,
    )
    if not is_sure { return }
  }

  Server.sign_out("/")
}
