// Small controls that many screens use.
import icons { Icon }

// An input and its label. If what's typed is refused, Stet puts the reason after the label, inside
// the div.
pub view Field(label: Str, ...input) {<div><label>{label} <input .../></label></div>}

// A link to the screen that this one was opened from.
pub view BackLink(children: view(), ...a) {
  <nav><a class="back" ...><Icon name={icons.arrow_left}/>children()</a></nav>
}
