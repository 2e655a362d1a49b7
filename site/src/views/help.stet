// How to use the page, and what it takes for granted.
import icons { Icon }
import widgets/dialog
import ../rules/blockers { extra_height }
import ../rules/bodies { head_radius, shoulder_radius, signing_radius }
import ../rules/glance { glare_margin }
import ../rules/spots { grid_step }

pub view Help() {
  var is_open = false

  <button class="ghost icon" aria-label="Help" data-tip="Help" on.click={@is_open = true}>
    <Icon name={icons.circle_question_mark}/>
  </button>
  if @is_open {
    <dialog.Dialog class="stack" aria-label="Help" on.close={@is_open = false}>
      <h2>"Planning a room"</h2>
      <ol>
        <li>"Enter the venue’s measurements. Left and right are as the audience sees them."</li>
        <li>
          "Drag things into place, or pick one and use the arrow keys. Shift takes bigger steps, and Escape abandons a drag. With a finger, tap between a block’s chairs before you drag it, and pinch to zoom."
        </li>
        <li>
          "On the Parties tab, list those who have to sit side by side, most important first. Single seats are for Deaf attendees outside any party."
        </li>
        <li>
          "Try a suggested spot, and click any seat to look from it, or to mark it as taken by someone else."
        </li>
        <li>
          "If an attendee has asked for a seat, turn on “Keep this seat” on its card. It’s then one of the single seats, and is reserved ahead of the parties for as long as it’s recommended."
        </li>
        <li>
          "Print the plan for the venue. The room stays in this browser, and is sent nowhere."
        </li>
      </ol>
      <h2>"A seat is recommended when"</h2>
      <ul>
        <li>
          "Nothing hides any of the signing space, which is {2 * signing_radius} cm across, from the waist to the top of the head."
        </li>
        <li>
          "No bright window is behind that space, or within {glare_margin.to_fixed(0)}° of it."
        </li>
        <li>
          "The speaker’s face shows past the interpreter’s hands, no head covers the middle of the screen, and nothing else reaches a quarter of the way up it."
        </li>
        <li>
          "The swings, the head turn, the distance and the angles from straight in front of the interpreter and the screen are within the limits on the Attendee tab."
        </li>
      </ul>
      <p class="muted">
        "The floor is taken to be level, and every other seat to hold someone who sits still, with a head {2 * head_radius} cm wide and shoulders of {2 * shoulder_radius} cm. "
        "Seats that a leaning head or someone {extra_height} cm taller wouldn’t spoil are reserved first, and of those the easiest on the eyes. Standing spots are tried every {grid_step} cm."
      </p>
      <button on.click={@is_open = false}>"Close"</button>
    </dialog.Dialog>
  }
}
