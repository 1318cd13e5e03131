// The form in which an instructor enters a measured course, which is drawn as they type.
import calls
import drafts
import editing { Draft }
import router
import widgets/dialog
import widgets/toasts
import ../../share/bearing { Bearing }
import ../../share/course { BearingLimit, Course, CourseLeg, CourseLegs, Distance, DistanceLimit }
import ../../src/courses
import ./controls { BackLink, Field }
import ./layout { Shell }
import ./leg_form { LegFields, LegList, Preview, focus_after }
import ./plot { CoursePlot, Legend }
import ./sheet_parts { Gap }
import ./words

// Stored drafts name this type, its file and its fields, so none of those can be renamed.
data Row { key id: Int, bearing: Bearing? = none, distance: Distance? = none }

data CourseEntry {
  legs: List<Row>,
  bearing_limit: BearingLimit = 5.0,
  distance_limit: DistanceLimit = 10.0,
}

fn starting_from(saved: Course?) -> CourseEntry {
  legs = leg_form.starting_rows(saved?.legs else [], (id, leg) => {
    Row { id, bearing: leg?.bearing, distance: leg?.distance }
  })

  Course { bearing_limit, distance_limit, .. } = saved else return CourseEntry { legs }
  CourseEntry { legs, bearing_limit, distance_limit }
}

fn Row.leg(self) -> CourseLeg? { CourseLeg { bearing: try @bearing, distance: try @distance } }

// This is none if any figure is missing.
fn CourseEntry.course(self) -> Course? {
  legs = try leg_form.all_legs(@legs.map(row => row.leg()))
  Course {
    legs: try CourseLegs.of(legs),
    bearing_limit: @bearing_limit,
    distance_limit: @distance_limit,
  }
}

view CourseScreen(id: Text) at "/exercises/{id}/course" in Shell {
  live saved = await Server.courses.one(id)

  <title>"The course of {@saved.exercise.title}"</title>
  <BackLink href="/exercises/{id}">{@saved.exercise.title}</BackLink>
  <hgroup>
    <h1>"The measured course"</h1>
    <p>"Each sheet is compared with these figures. Students aren't shown them."</p>
  </hgroup>
  <CourseForm id={id} saved={@saved.course}/>
}

view CourseForm(id: Str, saved: Course?) {
  live on_screen = calls.deciding_on(saved)

  // A saved leg is only known by its position, so what's typed can't be merged into someone else's
  // legs. The form starts over from theirs, and the draft that it had is listed to copy.
  live saved_legs = saved?.legs.map(leg => "{leg.bearing}/{leg.distance}").join(" ") else ""

  // allow(unchecked-edit): `on_screen` notices anyone else's change.
  var draft = Draft.of(starting_from(saved))

  fn save(entered: CourseEntry) {
    course = entered.course() else fail calls.invalid("Fill in every leg.")
    await Server.courses.set(id, @on_screen.seen, course)
  }

  fn leave(news: Str) {
    toasts.show(news, kind: :success)
    router.push("/exercises/{id}")
  }

  <div class="workbench">
    <form
      edits={edit @draft}
      key={(id, @saved_legs)}
      on.submit={
        await save(form)
        form.reset()
        leave("The course has been saved.")
      }
    >
      <CourseFields draft={edit @draft}/>
      <drafts.Autosave name="course {@saved_legs}"/>
      <footer>
        <button class="primary">"Save course"</button>
        if saved is not none {
          <button
            type="button"
            class="ghost danger end"
            on.click={
              if await dialog.confirm(
                "Remove this course?",
                accept: "Remove",
                is_destructive: true,
              ) {
                await Server.courses.remove(id, @on_screen.seen)
                leave("The course has been removed.")
              }
            }
          >
            "Remove course"
          </button>
        }
      </footer>
    </form>
    <CoursePreview draft={@draft}/>
  </div>
}

view CourseFields(edit draft: Draft<CourseEntry>) {
  <hgroup>
    <h2>"Bearings and distances"</h2>
    <p>"Leg 1 leaves station 1, and so on. Write a bearing as 135 or as S45E."</p>
  </hgroup>
  <LegList
    ids={@draft.legs.filter_map(leg => leg.id.value())}
    length_heading="Distance (m)"
    on.change={
      rows = value.applied_to(@draft.legs[..], id => Draft.of(Row { id }))
      @draft.legs.replace_range(0, @draft.legs.size, rows)
    }
  >
    view fields(at) {
      <LegFields
        number={at + 1}
        bearing={edit @draft.legs[at].bearing}
        on.next={focus_after(at, @draft.legs.size)}
        aria-label="Distance of leg {at + 1}"
        placeholder="Meters"
        inputmode="decimal"
        value={edit @draft.legs[at].distance}
      />
    }
  </LegList>
  <hgroup>
    <h2>"Limits"</h2>
    <p>"A student's leg is off if it differs from the course's by more than either of these."</p>
  </hgroup>
  <div class="field-pair even">
    <Field
      label="Bearing limit (°)"
      inputmode="decimal"
      value={edit @draft.bearing_limit}
      required
    />
    <Field
      label="Distance limit (%)"
      inputmode="decimal"
      value={edit @draft.distance_limit}
      required
    />
  </div>
}

view CoursePreview(draft: Draft<CourseEntry>) {
  <Preview
    entered={draft.legs.map(row => row.value()?.leg())}
    prompt="Enter a leg, and the course is drawn here."
  >
    view plot(legs) { <CoursePlot legs={legs}/><Legend/> }
    view figures(legs) {
      <dl class="stats">
        <Gap size={course.gap(legs)} end={course.end(legs)}/>
        <div><dt>"Loop length"</dt><dd>{words.meters(course.length(legs))}</dd></div>
      </dl>
    }
  </Preview>
}
