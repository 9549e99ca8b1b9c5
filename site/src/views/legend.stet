// What the grid's colors and lines mean. It shows under the grid during a replay.
pub view Legend() {
  <ul class="legend" aria-label="What the colors and lines mean">
    <li><span class="clue">"5"</span>"clue"</li>
    <li><span class="entry">"5"</span>"yours"</li>
    <li><span class="deduced">"5"</span>"deduced"</li>
    <li><span class="mark option">"5"</span>"the pattern"</li>
    <li><span class="mark witness">"5"</span>"blocks a place"</li>
    <li><span class="mark crossed_out">"5"</span>"goes now"</li>
    <li><span class="mark erased">"5"</span>"went earlier"</li>
    <li><span class="mark chain_end">"5"</span>"a chain's end"</li>
    <li><span class="strand"></span>"either-or"</li>
    <li><span class="strand dashed"></span>"clash"</li>
  </ul>
}
