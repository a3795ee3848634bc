// The key to the board's marks, or in a replay to the slider's too.
import ../colors
import ../reviewing
import ../session
import ./labels { KickUpMark }
import ./lesson { Sign }

pub view Legend() {
  <ul
    class="legend"
    class.under-try={session.tried_entry is not none}
    aria-label="Key to the timeline"
  >
    if session.phase.is_in_play {
      <li><i class="open"></i>"open slot"</li>
      <li><i class="attack"></i>"double books the rival"</li>
      <li><i class="drops_self"></i>"risky for you"</li>
    } else {
      <li><Sign mark={:drop}/>"drop"</li>
      <li><Sign mark={:slip}/>"slip"</li>
      if reviewing.lesson?.slip is not none { <li><Sign mark={:saving}/>"saving move"</li> }
    }
    <li><i class="trouble"></i>"drop coming"</li>
    if session.phase.is_in_play { <li><i class="pickable"></i>"club you can pick"</li> }
    <li><KickUpMark color={colors.cream}/>"next to be kicked up"</li>
  </ul>
}
