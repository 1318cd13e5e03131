// A loop that the instructors have set. Every student may read all of this.

pub type Title = Text
  where not it.is_blank() and it.char_count() <= 80, "Enter a title of up to 80 characters."

pub type Remarks = Text where it.char_count() <= 2_000, "Keep this to 2,000 characters."

pub data Exercise { title: Title, instructions: Remarks = "", due: Moment? = none }

// An exercise as it's sent to the page.
pub data Brief { key id: Text, title: Text, instructions: Text, due: Moment? }

pub fn Exercise.brief(self, id: Str) -> Brief {
  Brief { id, title: @title, instructions: @instructions, due: @due }
}
